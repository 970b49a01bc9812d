
                           Bills
    Ann                                             Bob
▄▄▄▄▄▄▄▄▄▄▄▄            ·  ▄███▄  ·            ▄▄▄▄▄▄▄▄▄▄▄▄
│▄▄▄▄▄▄▄▄▄▄│             · ▀███▀ ·             │▄▄▄▄▄▄▄▄▄▄│
│≡▌      ▐≡│ ╭───────────────◆───────────────╮ │≡▌      ▐≡│
│≡▌ ╭──╮ ▐≡│━◉                               ◉━│≡▌ ╭──╮ ▐≡│
│≡▌ (••) ▐≡│ ╰╥───────────────────────╥──────╯ │≡▌ (••) ▐≡│
│≡▌╭╰──╯╮▐≡│  ╱╱╳╳╳╳╳╳╳╳╳╳╳╳╳╳╳╳╳╳╳╳╳╳╳        │≡▌╭╰──╯╮▐≡│
│▀▀▀▀▀▀▀▀▀▀│  ╱╱╳╳╳╳╳╳╳╳╳╳╳╳╳╳╳╳╳╳╳╳╳╳╳        │▀▀▀▀▀▀▀▀▀▀│
│ ─┴─      │  ╱╱╳╳╳╳╳╳╳╳╳╳╳╳╳╳╳╳╳╳╳╳╳╳╳        │ ─┴─      │
│          │  ╱╱╳╳╳╳╳╳╳╳╳╳╳╳╳╳╳╳╳╳╳╳╳╳╳        │          │
│      ─┬─ │  ╱╱╳╳╳╳╳╳╳╳╳╳╳╳╳╳╳╳╳╳╳╳╳╳╳        │      ─┬─ │
│          │  ╱╱╳╳╳╳╳╳╳╳╳╳╳╳╳╳╳╳╳╳╳╳╳╳╳        │          │
│   ─┴─    │  ╱╱╱╳╳╳╳╳╳╳╳╳╳╳╳╳╳╳╳╳╳╳╳╳╳        │   ─┴─    │
│          │  ╱╱╱╳╳╳╳╳╳╳╳╳╳╳╳╳╳╳╳╳╳╳╳╳╳        │          │
│ ─┴─      │  ╱╱╱╳╳╳╳╳╳╳╳╳╳╳╳╳╳╳╳╳╳╳╳╳╳        │ ─┴─      │
│          │  ╱╱╱╳╳╳╳╳╳╳╳╳╳╳╳╳╳╳╳╳╳╳╳╳╳        │          │
│      ─┬─ │  ╱╱╱╳╳╳╳╳╳╳╳╳╳╳╳╳╳╳╳╳╳╳╳╳╳        │      ─┬─ │
│          │  ╱╱╱╳╳╳╳╳╳╳╳╳╳╳╳╳╳╳╳╳╳╳╳╳╳        │          │
│   ─┴─    │            Rent                   │   ─┴─    │
│          │          300 > 270                │          │
│ ─┴─      │                                   │ ─┴─      │
│          │━○─────────────────────╥─╥───────○━│          │
│      ─┬─ │                       ╲╲╲         │      ─┬─ │
│          │                       ╲╲╲         │          │
│   ─┴─    │                       ╳╳╳╳╲╲      │   ─┴─    │
│          │                        Bins       │          │
│ ─┴─      │                       4 < 12      │ ─┴─      │
│          │                                   │          │
            ┊ ┊ ┊ ┊ ┊ ┊ ┊  ┊ ┊┊ ┊ ┊ ┊  ┊ ┊ ┊ ┊
        ┊  ┊ ┊  ┊ ┊  ┊ ┊  ┊  ┊┊  ┊ ┊  ┊  ┊ ┊  ┊ ┊
   ╱╱╱╱╱╳╳╳╳╳╳╳╳╳╳╳╳╳╳╳╳╳╳╳╳╳╳╳╳╳╳╳╳╳╳╳╳╳╳╳╳╳╳╳╳╳╳╳╳╳╳╲
   ╱╱╱╱╱╳╳╳╳╳╳╳╳╳╳╳╳╳╳╳╳╳╳╳╳╳╳╳╳╳╳╳╳╳╳╳╳╳╳╳╳╳╳╳╳╳╳╳╳╳╳╲
   ╱╱╱╱╱╳╳╳╳╳╳╳╳╳╳╳╳╳╳╳╳╳╳╳╳╳╳╳╳╳╳╳╳╳╳╳╳╳╳╳╳╳╳╳╳╳╳╳╳╳╳╲
   ╱╱╱╱╱╳╳╳╳╳╳╳╳╳╳╳╳╳╳╳╳╳╳╳╳╳╳╳╳╳╳╳╳╳╳╳╳╳╳╳╳╳╳╳╳╳╳╳╳╳╳╲
   ╱╱╱╱╱╳╳╳╳╳╳╳╳╳╳╳╳╳╳╳╳╳╳╳╳╳╳╳╳╳╳╳╳╳╳╳╳╳╳╳╳╳╳╳╳╳╳╳╳╳╲╲
   ╱╱╱╱╱╳╳╳╳╳╳╳╳╳╳╳╳╳╳╳╳╳╳╳╳╳╳╳╳╳╳╳╳╳╳╳╳╳╳╳╳╳╳╳╳╳╳╳╳╳╲╲

        30                  274                  8
   ╱ only Ann ╱         ╳ shared ╳         ╲ only Bob ╲

             They already agree on 87% of it.
                   One pane is worth 1.

