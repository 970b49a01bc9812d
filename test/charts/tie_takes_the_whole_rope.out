
                                    Estate
    Ann                                                                 Bob
▄▄▄▄▄▄▄▄▄▄▄▄                      ·  ▄███▄  ·                      ▄▄▄▄▄▄▄▄▄▄▄▄
│▄▄▄▄▄▄▄▄▄▄│                       · ▀███▀ ·                       │▄▄▄▄▄▄▄▄▄▄│
│≡        ≡│ ╭─────────────────────────◆─────────────────────────╮ │≡        ≡│
│≡  ╭──╮  ≡│━◉                                                   ◉━│≡  ╭──╮  ≡│
│≡  (••)  ≡│ ╰──────────────────╥─────────────╥──────────────────╯ │≡  (••)  ≡│
│≡ ╭╰──╯╮ ≡│                    ╳╳╳╳╳╳╳╳╳╳╳╳╳╳╳                    │≡ ╭╰──╯╮ ≡│
│▀▀▀▀▀▀▀▀▀▀│                    ╳╳╳╳╳╳╳╳╳╳╳╳╳╳╳                    │▀▀▀▀▀▀▀▀▀▀│
│ ─┴─      │                    ╳╳╳╳╳╳╳╳╳╳╳╳╳╳╳                    │ ─┴─      │
│          │                    ╳╳╳╳╳╳╳╳╳╳╳╳╳╳╳                    │          │
│      ─┬─ │                    ╳╳╳╳╳╳╳╳╳╳╳╳╳╳╳                    │      ─┬─ │
│          │                          ╳╳╳╳╳╳╳╳╳                    │          │
│   ─┴─    │                         House                         │   ─┴─    │
│          │   420,000 pounds sterling = 420,000 pounds sterling   │          │
│ ─┴─      │                                                       │ ─┴─      │
                         ┊ ┊ ┊  ┊ ┊ ┊ ┊┊ ┊  ┊ ┊ ┊ ┊ ┊
                      ┊  ┊ ┊  ┊  ┊ ┊  ┊┊  ┊  ┊ ┊  ┊ ┊  ┊
                  ╳╳╳╳╳╳╳╳╳╳╳╳╳╳╳╳╳╳╳╳╳╳╳╳╳╳╳╳╳╳╳╳╳╳╳╳╳╳╳╳╳╳
                  ╳╳╳╳╳╳╳╳╳╳╳╳╳╳╳╳╳╳╳╳╳╳╳╳╳╳╳╳╳╳╳╳╳╳╳╳╳╳╳╳╳╳

     0 pounds sterling      420,000 pounds sterling      0 pounds sterling
       ╱ only Ann ╱               ╳ shared ╳               ╲ only Bob ╲

                       They already agree on all of it.
                   One pane is worth 5,000 pounds sterling.

