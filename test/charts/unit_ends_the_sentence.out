
                                    Chores
    Ann                                                                 Bob
▄▄▄▄▄▄▄▄▄▄▄▄                      ·  ▄███▄  ·                      ▄▄▄▄▄▄▄▄▄▄▄▄
│▄▄▄▄▄▄▄▄▄▄│                       · ▀███▀ ·                       │▄▄▄▄▄▄▄▄▄▄│
│≡≡      ≡≡│ ╭─────────────────────────◆─────────────────────────╮ │≡≡      ≡≡│
│≡≡ ╭──╮ ≡≡│━◉                                                   ◉━│≡≡ ╭──╮ ≡≡│
│≡≡ (••) ≡≡│ ╰──────────────────────────────────╥─────────────╥──╯ │≡≡ (••) ≡≡│
│≡≡╭╰──╯╮≡≡│                                    ╳╳╳╳╳╳╳╳╳╳╳╳╲╲╲    │≡≡╭╰──╯╮≡≡│
│▀▀▀▀▀▀▀▀▀▀│                                    ╳╳╳╳╳╳╳╳╳╳╳╳╲╲╲    │▀▀▀▀▀▀▀▀▀▀│
│ ─┴─      │                                    ╳╳╳╳╳╳╳╳╳╳╳╳╲╲╲    │ ─┴─      │
│          │                                    ╳╳╳╳╳╳╳╳╳╳╳╳╲╲╲    │          │
│      ─┬─ │                                    ╳╳╳╳╳╳╳╳╳╳╳╲╲╲╲    │      ─┬─ │
│          │                                              ╳╲╲╲╲    │          │
│   ─┴─    │                                        Dishes         │   ─┴─    │
│          │                                  300 hrs. < 401 hrs.  │          │
│ ─┴─      │                                                       │ ─┴─      │
                          ┊ ┊ ┊ ┊ ┊  ┊ ┊┊ ┊ ┊ ┊  ┊ ┊
                       ┊  ┊ ┊  ┊ ┊  ┊  ┊┊  ┊ ┊  ┊  ┊ ┊
                   ╳╳╳╳╳╳╳╳╳╳╳╳╳╳╳╳╳╳╳╳╳╳╳╳╳╳╳╳╳╳╲╲╲╲╲╲╲╲╲╲
                   ╳╳╳╳╳╳╳╳╳╳╳╳╳╳╳╳╳╳╳╳╳╳╳╳╳╳╳╳╳╳╲╲╲╲╲╲╲╲╲╲

          0 hrs.                   300 hrs.                  101 hrs.
       ╱ only Ann ╱               ╳ shared ╳               ╲ only Bob ╲

                       They already agree on 74% of it.
  One pane is worth 5 hrs. Each color of a garment is rounded to whole panes.

