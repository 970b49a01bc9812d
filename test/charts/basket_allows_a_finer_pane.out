
                                     Bills
    Ann                                                                 Bob
▄▄▄▄▄▄▄▄▄▄▄▄                      ·  ▄███▄  ·                      ▄▄▄▄▄▄▄▄▄▄▄▄
│▄▄▄▄▄▄▄▄▄▄│                       · ▀███▀ ·                       │▄▄▄▄▄▄▄▄▄▄│
│≡▌      ▐≡│ ╭─────────────────────────◆─────────────────────────╮ │≡▌      ▐≡│
│≡▌ ╭──╮ ▐≡│━◉                                                   ◉━│≡▌ ╭──╮ ▐≡│
│≡▌ (••) ▐≡│ ╰╥─────────────╥────────────────────╥─╥─────────────╯ │≡▌ (••) ▐≡│
│≡▌╭╰──╯╮▐≡│  ╱╳╳╳╳╳╳╳╳╳╳╳╳╳╳                    ╲╲╲               │≡▌╭╰──╯╮▐≡│
│▀▀▀▀▀▀▀▀▀▀│  ╱╳╳╳╳╳╳╳╳╳╳╳╳╳╳                    ╲╲╲               │▀▀▀▀▀▀▀▀▀▀│
│ ─┴─      │  ╱╱╳╳╳╳╳╳╳╳╳╳╳╳╳                    ╳╳╳╳╳╲            │ ─┴─      │
│          │  ╱╱╳╳╳╳╳╳╳╳╳╳╳╳╳                     Bins             │          │
│      ─┬─ │  ╱╱╳╳╳╳╳╳╳╳╳╳╳╳╳                    15 < 36           │      ─┬─ │
│          │  ╱╱╳╳╳╳╳╳╳╳╳╳╳╳╳                                      │          │
│   ─┴─    │       Food                                            │   ─┴─    │
│          │     270 > 240                                         │          │
│ ─┴─      │                                                       │ ─┴─      │
                      ┊ ┊  ┊ ┊ ┊ ┊ ┊ ┊ ┊ ┊ ┊ ┊ ┊ ┊ ┊  ┊ ┊
                   ┊ ┊  ┊  ┊ ┊  ┊ ┊  ┊ ┊ ┊  ┊ ┊  ┊ ┊  ┊  ┊ ┊
              ╱╱╱╱╱╳╳╳╳╳╳╳╳╳╳╳╳╳╳╳╳╳╳╳╳╳╳╳╳╳╳╳╳╳╳╳╳╳╳╳╳╳╳╳╳╳╳╳╲╲╲
              ╱╱╱╱╱╳╳╳╳╳╳╳╳╳╳╳╳╳╳╳╳╳╳╳╳╳╳╳╳╳╳╳╳╳╳╳╳╳╳╳╳╳╳╳╳╳╳╲╲╲╲

            30                        255                       21
       ╱ only Ann ╱               ╳ shared ╳               ╲ only Bob ╲

                                 In the basket
                                     Rent
                                  9000 = 9000

                       They already agree on 99% of it.
           Leaving out the basket, they already agree on 83% of it.
                             One pane is worth 3.

