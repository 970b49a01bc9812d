
                                   The flat
    Ann                                                                 Bob
▄▄▄▄▄▄▄▄▄▄▄▄                      ·  ▄███▄  ·                      ▄▄▄▄▄▄▄▄▄▄▄▄
│▄▄▄▄▄▄▄▄▄▄│                       · ▀███▀ ·                       │▄▄▄▄▄▄▄▄▄▄│
│≡▌      ▐≡│ ╭─────────────────────────◆─────────────────────────╮ │≡▌      ▐≡│
│≡▌ ╭──╮ ▐≡│━◉                                                   ◉━│≡▌ ╭──╮ ▐≡│
│≡▌ (••) ▐≡│ ╰──╥─────────╥──────────────────────────────────────╯ │≡▌ (••) ▐≡│
│≡▌╭╰──╯╮▐≡│    ╳╳╳╳   ╳╳╳╳                                        │≡▌╭╰──╯╮▐≡│
│▀▀▀▀▀▀▀▀▀▀│  ╳╳╳╳╳╳╳╳╳╳╳╳╳╳╳                                      │▀▀▀▀▀▀▀▀▀▀│
│ ─┴─      │     ╳╳╳╳╳╳╳╳╳  ╳                                      │ ─┴─      │
│          │     ╳╳╳╳╳╳╳╳╳                                         │          │
│      ─┬─ │     ╳╳╳╳╳╳╳╳╳                                         │      ─┬─ │
│          │     ╳╳╳╳╳╳╳╳╳                                         │          │
│   ─┴─    │       Price                                           │   ─┴─    │
│          │  300000 > 299990                                      │          │
│ ─┴─      │                                                       │ ─┴─      │
                   ┊ ┊ ┊ ┊ ┊ ┊  ┊ ┊ ┊ ┊┊ ┊  ┊ ┊ ┊ ┊ ┊ ┊ ┊  ┊
               ┊ ┊  ┊ ┊  ┊ ┊  ┊  ┊ ┊  ┊┊  ┊  ┊ ┊  ┊ ┊  ┊ ┊  ┊  ┊
         ╳╳╳╳╳╳╳╳╳╳╳╳╳╳╳╳╳╳╳╳╳╳╳╳╳╳╳╳╳╳╳╳╳╳╳╳╳╳╳╳╳╳╳╳╳╳╳╳╳╳╳╳╳╳╳╳╳╳╳╳

            10                      299990                       0
       ╱ only Ann ╱               ╳ shared ╳               ╲ only Bob ╲

                       They already agree on 99% of it.
  One pane is worth 5000. Each color of a garment is rounded to whole panes.
                   1 item has a color too small for a pane.

