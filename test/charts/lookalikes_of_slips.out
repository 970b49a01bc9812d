
                                  The landing
     4A                                                                 4B
▄▄▄▄▄▄▄▄▄▄▄▄                      ·  ▄███▄  ·                      ▄▄▄▄▄▄▄▄▄▄▄▄
│▄▄▄▄▄▄▄▄▄▄│                       · ▀███▀ ·                       │▄▄▄▄▄▄▄▄▄▄│
│≡≡      ≡≡│ ╭─────────────────────────◆─────────────────────────╮ │≡≡      ≡≡│
│≡≡ ╭──╮ ≡≡│━◉                                                   ◉━│≡≡ ╭──╮ ≡≡│
│≡≡ (••) ≡≡│ ╰───────╥─────────╥──────────────────────╥──╥───────╯ │≡≡ (••) ≡≡│
│≡≡╭╰──╯╮≡≡│         ╱╳╳╳   ╳╳╳╳                      ╲╲╲╲         │≡≡╭╰──╯╮≡≡│
│▀▀▀▀▀▀▀▀▀▀│       ╱╱╱╱╳╳╳╳╳╳╳╳╳╳╳                    ╲╲╲╲         │▀▀▀▀▀▀▀▀▀▀│
│ ─┴─      │       ╱  ╱╳╳╳╳╳╳╳╳                       ╳╳╲╲╲╲       │ ─┴─      │
│          │          ╱╳╳╳╳╳╳╳╳                        ╳╳╳╳╳╳      │          │
│      ─┬─ │          ╱╳╳╳╳╳╳╳╳                        Total       │      ─┬─ │
│          │          ╱╳╳╳╳╳╳╳╳                       repaint      │          │
│   ─┴─    │         Pots, pans                       4 < 10       │   ─┴─    │
│          │           30 > 25                                     │          │
│ ─┴─      │                                                       │ ─┴─      │
                          ┊ ┊ ┊ ┊ ┊  ┊ ┊┊ ┊ ┊ ┊  ┊ ┊
                       ┊  ┊ ┊  ┊ ┊  ┊  ┊┊  ┊ ┊  ┊  ┊ ┊
                   ╱╱╱╱╱╳╳╳╳╳╳╳╳╳╳╳╳╳╳╳╳╳╳╳╳╳╳╳╳╳╳╳╳╳╲╲╲╲╲╲
                   ╱╱╱╱╱╳╳╳╳╳╳╳╳╳╳╳╳╳╳╳╳╳╳╳╳╳╳╳╳╳╳╳╳╳╲╲╲╲╲╲

             5                        29                         6
        ╱ only 4A ╱               ╳ shared ╳                ╲ only 4B ╲

                       They already agree on 72% of it.
                            One pane is worth 0.5.

