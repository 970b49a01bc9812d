
                                   The fence
    Ann                                                                 Bob
▄▄▄▄▄▄▄▄▄▄▄▄                      ·  ▄███▄  ·                      ▄▄▄▄▄▄▄▄▄▄▄▄
│▄▄▄▄▄▄▄▄▄▄│                       · ▀███▀ ·                       │▄▄▄▄▄▄▄▄▄▄│
│≡≡≡≡▕▏≡≡≡≡│ ╭─────────────────────────◆─────────────────────────╮ │≡≡≡≡▕▏≡≡≡≡│
│≡≡≡≡▕▏≡≡≡≡│━◉                                                   ◉━│≡≡≡≡▕▏≡≡≡≡│
│≡≡≡≡▕▏≡≡≡≡│ ╰╥─────────────╥────────────────────╥─────╥─────────╯ │≡≡≡≡▕▏≡≡≡≡│
│≡≡≡≡▕▏≡≡≡≡│  ╱╱╱╱╱╱╱╱╱╱╱╱╱╱╱                    ╲╲╲ ╲╲╲           │≡≡≡≡▕▏≡≡≡≡│
│▀▀▀▀▀▀▀▀▀▀│  ╱╱╱╱╱╱╱╱╱╱╱╱╱╱╱                   ╲╲╲╲╲╲╲╲╲          │▀▀▀▀▀▀▀▀▀▀│
│ ─┴─      │  ╱╱╱╱╱╱╱╱╱╱╱╱╱╱╱                     ╲╲╲╲╲            │ ─┴─      │
│          │  ╱╱╱╱╱╱╱╱╱╱╱╱╱╱╱                     ╲╲╲╲╲            │          │
│      ─┬─ │  ╱╱╱╱╱╱╱╱╱╱╱╱╱╱╱                     ╲╲╲╲╲            │      ─┬─ │
│          │  ╱╱╱╱╱╱╱╱╱                        Mending the         │          │
│   ─┴─    │       Hedge                       gate, twice         │   ─┴─    │
│          │      420 > 0                        0 < 150           │          │
│ ─┴─      │                                                       │ ─┴─      │
                    ┊ ┊ ┊  ┊ ┊ ┊ ┊ ┊ ┊ ┊ ┊ ┊ ┊ ┊ ┊ ┊  ┊ ┊ ┊
                ┊  ┊ ┊  ┊  ┊ ┊  ┊ ┊  ┊ ┊ ┊  ┊ ┊  ┊ ┊  ┊  ┊ ┊  ┊
           ╱╱╱╱╱╱╱╱╱╱╱╱╱╱╱╱╱╱╱╱╱╱╱╱╱╱╱╱╱╱╱╱╱╱╱╱╱╱╱╱╱╱╲╲╲╲╲╲╲╲╲╲╲╲╲╲╲
           ╱╱╱╱╱╱╱╱╱╱╱╱╱╱╱╱╱╱╱╱╱╱╱╱╱╱╱╱╱╱╱╱╱╱╱╱╱╱╱╱╱╱╲╲╲╲╲╲╲╲╲╲╲╲╲╲╲

            420                        0                        150
       ╱ only Ann ╱               ╳ shared ╳               ╲ only Bob ╲

                       They agree on none of it, so far.
                             One pane is worth 5.

