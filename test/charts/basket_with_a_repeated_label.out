
                                   Moving out
    Bob                                                                 Ann
▄▄▄▄▄▄▄▄▄▄▄▄                      ·  ▄███▄  ·                      ▄▄▄▄▄▄▄▄▄▄▄▄
│▄▄▄▄▄▄▄▄▄▄│                       · ▀███▀ ·                       │▄▄▄▄▄▄▄▄▄▄│
│≡≡≡≡  ≡≡≡≡│ ╭─────────────────────────◆─────────────────────────╮ │≡≡≡≡  ≡≡≡≡│
│≡≡≡≡──≡≡≡≡│━◉                                                   ◉━│≡≡≡≡──≡≡≡≡│
│≡≡≡≡••≡≡≡≡│ ╰──────────────────╥─────────────╥──────────────────╯ │≡≡≡≡••≡≡≡≡│
│≡≡≡≡──≡≡≡≡│                    ╳╳╳╳╳╳╳╳╳╳╳╳╳╳╳                    │≡≡≡≡──≡≡≡≡│
│▀▀▀▀▀▀▀▀▀▀│                    ╳╳╳╳╳╳╳╳╳╳╳╳╳╳╳                    │▀▀▀▀▀▀▀▀▀▀│
│      ─┴─ │                    ╳╳╳╳╳╳╳╳╳╳╳╳╳╳╳                    │      ─┴─ │
│          │                    ╳╳╳╳╳╳╳╳╳╳╳╳╳╳╳                    │          │
│ ─┬─      │                    ╳╳╳╳╳╳╳╳╳╳╳╳╳╳╳                    │ ─┬─      │
│          │                    ╳╳╳╳╳╳╳╳╳╳╳╳╳╳╳                    │          │
│    ─┴─   │                    ╳╳╳╳╳╳╳╳╳╳                         │    ─┴─   │
│          │                          Keys                         │          │
│      ─┴─ │                        20 = 20                        │      ─┴─ │
│          │                                                       │          │
                      ┊ ┊  ┊ ┊ ┊ ┊ ┊ ┊ ┊ ┊ ┊ ┊ ┊ ┊ ┊  ┊ ┊
                   ┊ ┊  ┊  ┊ ┊  ┊ ┊  ┊ ┊ ┊  ┊ ┊  ┊ ┊  ┊  ┊ ┊
               ╳╳╳╳╳╳╳╳╳╳╳╳╳╳╳╳╳╳╳╳╳╳╳╳╳╳╳╳╳╳╳╳╳╳╳╳╳╳╳╳╳╳╳╳╳╳╳╳╳╳
               ╳╳╳╳╳╳╳╳╳╳╳╳╳╳╳╳╳╳╳╳╳╳╳╳╳╳╳╳╳╳╳╳╳╳╳╳╳╳╳╳╳╳╳╳╳╳╳╳╳╳

             0                         20                        0
        ╱ only Bob ╱               ╳ shared ╳               ╲ only Ann ╲

                                 In the basket
                                      Van
                                   300 < 900
                                    Deposit
                                   700 > 100
                                      Van
                                    50 = 50

                        They already agree on 28% of it.
            Leaving out the basket, they already agree on all of it.
                             One pane is worth 0.2.

