
                                    Chores
    Ann                                                                 Bob
▄▄▄▄▄▄▄▄▄▄▄▄                      ·  ▄███▄  ·                      ▄▄▄▄▄▄▄▄▄▄▄▄
│▄▄▄▄▄▄▄▄▄▄│                       · ▀███▀ ·                       │▄▄▄▄▄▄▄▄▄▄│
│≡≡▌    ▐≡≡│ ╭─────────────────────────◆─────────────────────────╮ │≡≡▌    ▐≡≡│
│≡≡▌╭──╮▐≡≡│━◉                                                   ◉━│≡≡▌╭──╮▐≡≡│
│≡≡▌(••)▐≡≡│ ╰───────╥─────────╥──────────────────────╥──╥───────╯ │≡≡▌(••)▐≡≡│
│≡≡▌╰──╯▐≡≡│         ╱╳╳╳   ╳╳╳╳                      ╲╲╲╲         │≡≡▌╰──╯▐≡≡│
│▀▀▀▀▀▀▀▀▀▀│       ╱╱╱╱╳╳╳╳╳╳╳╳╳╳╳                    ╲╲╲╲         │▀▀▀▀▀▀▀▀▀▀│
│ ─┴─      │       ╱  ╱╳╳╳╳╳╳╳╳                       ╲╲╲╲╲╲       │ ─┴─      │
│          │          ╱╳╳╳╳╳╳╳╳                        ╳╳╲╲╲╲      │          │
│      ─┬─ │          ╱╳╳╳╳╳╳╳╳                       The cat      │      ─┬─ │
│          │          ╱╳╳╳╳╳╳╳╳                     1 h < 10 h     │          │
│   ─┴─    │           Dishes                                      │   ─┴─    │
│          │         30 h > 25 h                                   │          │
│ ─┴─      │                                                       │ ─┴─      │
                          ┊ ┊ ┊ ┊ ┊  ┊ ┊┊ ┊ ┊ ┊  ┊ ┊
                       ┊  ┊ ┊  ┊ ┊  ┊  ┊┊  ┊ ┊  ┊  ┊ ┊
                   ╱╱╱╱╱╳╳╳╳╳╳╳╳╳╳╳╳╳╳╳╳╳╳╳╳╳╳╳╳╳╳╲╲╲╲╲╲╲╲╲
                   ╱╱╱╱╱╳╳╳╳╳╳╳╳╳╳╳╳╳╳╳╳╳╳╳╳╳╳╳╳╳╳╲╲╲╲╲╲╲╲╲

            5 h                      26 h                       9 h
       ╱ only Ann ╱               ╳ shared ╳               ╲ only Bob ╲

                       They already agree on 65% of it.
                           One pane is worth 0.5 h.

