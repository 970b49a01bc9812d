
                                    Estate
    Ann                                                                 Bob
▄▄▄▄▄▄▄▄▄▄▄▄                      ·  ▄███▄  ·                      ▄▄▄▄▄▄▄▄▄▄▄▄
│▄▄▄▄▄▄▄▄▄▄│                       · ▀███▀ ·                       │▄▄▄▄▄▄▄▄▄▄│
│≡▌      ▐≡│ ╭─────────────────────────◆─────────────────────────╮ │≡▌      ▐≡│
│≡▌ ╭──╮ ▐≡│━◉                                                   ◉━│≡▌ ╭──╮ ▐≡│
│≡▌ (••) ▐≡│ ╰────────────────────────────╥──────────────────────╯ │≡▌ (••) ▐≡│
│≡▌╭╰──╯╮▐≡│                            Ring                       │≡▌╭╰──╯╮▐≡│
│▀▀▀▀▀▀▀▀▀▀│          100 pounds sterling < 700 pounds sterling    │▀▀▀▀▀▀▀▀▀▀│
│ ─┴─      │                                                       │ ─┴─      │
│          │━○──────────────────────╥────────────────────────────○━│          │
│      ─┬─ │                      Piano                            │      ─┬─ │
│          │    900 pounds sterling > 700 pounds sterling          │          │
│   ─┴─    │                                                       │   ─┴─    │
│          │━○──────────────────╥─────────────╥──────────────────○━│          │
│ ─┴─      │                    ╳╳╳╳╳╳╳╳╳╳╳╳╳╳╳                    │ ─┴─      │
│          │                    ╳╳╳╳╳╳╳╳╳╳╳╳╳╳╳                    │          │
│      ─┬─ │                    ╳╳╳╳╳╳╳╳╳╳╳╳╳╳╳                    │      ─┬─ │
│          │                    ╳╳╳╳╳╳╳╳╳╳╳╳╳╳╳                    │          │
│   ─┴─    │                    ╳╳╳╳╳╳╳╳╳╳╳╳╳╳╳                    │   ─┴─    │
│          │                          ╳╳╳╳╳╳╳╳╳                    │          │
│ ─┴─      │                         House                         │ ─┴─      │
│          │   420,000 pounds sterling = 420,000 pounds sterling   │          │
│      ─┬─ │                                                       │      ─┬─ │
                         ┊ ┊ ┊  ┊ ┊ ┊ ┊┊ ┊  ┊ ┊ ┊ ┊ ┊
                      ┊  ┊ ┊  ┊  ┊ ┊  ┊┊  ┊  ┊ ┊  ┊ ┊  ┊
                  ╳╳╳╳╳╳╳╳╳╳╳╳╳╳╳╳╳╳╳╳╳╳╳╳╳╳╳╳╳╳╳╳╳╳╳╳╳╳╳╳╳╳
                  ╳╳╳╳╳╳╳╳╳╳╳╳╳╳╳╳╳╳╳╳╳╳╳╳╳╳╳╳╳╳╳╳╳╳╳╳╳╳╳╳╳╳

    200 pounds sterling     420,800 pounds sterling     600 pounds sterling
       ╱ only Ann ╱               ╳ shared ╳               ╲ only Bob ╲

                       They already agree on 99% of it.
  One pane is worth 5,000 pounds sterling. Each color of a garment is rounded
                                to whole panes.
                  2 items have a color too small for a pane.

