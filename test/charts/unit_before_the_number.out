
                                 Mum's estate
     Jo                                                                 Sam
▄▄▄▄▄▄▄▄▄▄▄▄                      ·  ▄███▄  ·                      ▄▄▄▄▄▄▄▄▄▄▄▄
│▄▄▄▄▄▄▄▄▄▄│                       · ▀███▀ ·                       │▄▄▄▄▄▄▄▄▄▄│
│≡≡▌    ▐≡≡│ ╭─────────────────────────◆─────────────────────────╮ │≡≡▌    ▐≡≡│
│≡≡▌╭──╮▐≡≡│━◉                                                   ◉━│≡≡▌╭──╮▐≡≡│
│≡≡▌(••)▐≡≡│ ╰────╥─────────────╥────────────────────╥─────╥─────╯ │≡≡▌(••)▐≡≡│
│≡≡▌╰──╯▐≡≡│      ╱╱╱╳╳╳╳╳╳╳╳╳╳╳╳                    ╳╳╳ ╲╲╲       │≡≡▌╰──╯▐≡≡│
│▀▀▀▀▀▀▀▀▀▀│      ╱╱╱╳╳╳╳╳╳╳╳╳╳╳╳                   ╳╳╳╳╲╲╲╲╲      │▀▀▀▀▀▀▀▀▀▀│
│ ─┴─      │      ╱╱╱╳╳╳╳╳╳╳╳╳╳╳╳                   ╳ ╳╳╲╲╲ ╲╲     │ ─┴─      │
│          │      ╱╱╱╳╳╳╳╳╳╳╳╳╳╳╳                     ╳╳╲╲╲        │          │
│      ─┬─ │      ╱╱╱╱╳╳╳╳╳╳╳╳╳╳╳                     ╳╳╲╲╲        │      ─┬─ │
│          │      ╱╱╱╱╳╳╳╳╳╳╳╳╳╳╳                     ╳╲╲╲╲        │          │
│   ─┴─    │            Car                            Ring        │   ─┴─    │
│          │      £9,000 > £7,000                 £1,500 < £3,800  │          │
│ ─┴─      │                                                       │ ─┴─      │
│          │━○──────────────╥──╥─────────────────────────────────○━│          │
│      ─┬─ │                ╱╱╱╱                                   │      ─┬─ │
│          │                ╱╱╱╱                                   │          │
│   ─┴─    │                ╱╱╱╱                                   │   ─┴─    │
│          │              ╱╱╳╳╳╳                                   │          │
│ ─┴─      │             ╳╳╳╳╳╳                                    │ ─┴─      │
│          │              Piano                                    │          │
│      ─┬─ │         £2,400 > £1,000                               │      ─┬─ │
│          │                                                       │          │
                      ┊ ┊  ┊ ┊ ┊ ┊ ┊ ┊ ┊ ┊ ┊ ┊ ┊ ┊ ┊  ┊ ┊
                   ┊ ┊  ┊  ┊ ┊  ┊ ┊  ┊ ┊ ┊  ┊ ┊  ┊ ┊  ┊  ┊ ┊
              ╱╱╱╱╱╱╱╱╱╱╱╱╳╳╳╳╳╳╳╳╳╳╳╳╳╳╳╳╳╳╳╳╳╳╳╳╳╳╳╳╳╳╳╲╲╲╲╲╲╲╲
              ╱╱╱╱╱╱╱╱╱╱╱╳╳╳╳╳╳╳╳╳╳╳╳╳╳╳╳╳╳╳╳╳╳╳╳╳╳╳╳╳╳╳╳╲╲╲╲╲╲╲╲
              ╱╱╱╱╱╱╱╱╱╱╱╳╳╳╳╳╳╳╳╳╳╳╳╳╳╳╳╳╳╳╳╳╳╳╳╳╳╳╳╳╳╳╳╲╲╲╲╲╲╲

          £3,400                    £9,500                    £2,300
        ╱ only Jo ╱               ╳ shared ╳               ╲ only Sam ╲

                       They already agree on 62% of it.
                            One pane is worth £100.

