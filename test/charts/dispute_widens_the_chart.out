
                                      Estate
    Ann                                                                     Bob
▄▄▄▄▄▄▄▄▄▄▄▄                        ·  ▄███▄  ·                        ▄▄▄▄▄▄▄▄▄▄▄▄
│▄▄▄▄▄▄▄▄▄▄│                         · ▀███▀ ·                         │▄▄▄▄▄▄▄▄▄▄│
│≡▌      ▐≡│ ╭───────────────────────────◆───────────────────────────╮ │≡▌      ▐≡│
│≡▌ ╭──╮ ▐≡│━◉                                                       ◉━│≡▌ ╭──╮ ▐≡│
│≡▌ (••) ▐≡│ ╰─────────────────╥─────────────╥───────────────────────╯ │≡▌ (••) ▐≡│
│≡▌╭╰──╯╮▐≡│                   ╱╳╳╳╳╳╳╳╳╳╳╳╳╳╳                         │≡▌╭╰──╯╮▐≡│
│▀▀▀▀▀▀▀▀▀▀│                   ╱╳╳╳╳╳╳╳╳╳╳╳╳╳╳                         │▀▀▀▀▀▀▀▀▀▀│
│ ─┴─      │                   ╱╳╳╳╳╳╳╳╳╳╳╳╳╳╳                         │ ─┴─      │
│          │                   ╱╳╳╳╳╳╳╳╳╳╳╳╳╳╳                         │          │
│      ─┬─ │                   ╱╱╳╳╳╳╳╳╳╳╳╳╳╳╳                         │      ─┬─ │
│          │                   ╱╱╳╳╳╳╳╳╳                               │          │
│   ─┴─    │                        House                              │   ─┴─    │
│          │  420,000 pounds sterling > 380,000 pounds sterling        │          │
│ ─┴─      │                                                           │ ─┴─      │
                           ┊ ┊ ┊  ┊ ┊ ┊ ┊┊ ┊  ┊ ┊ ┊ ┊ ┊
                        ┊  ┊ ┊  ┊  ┊ ┊  ┊┊  ┊  ┊ ┊  ┊ ┊  ┊
                    ╱╱╱╱╳╳╳╳╳╳╳╳╳╳╳╳╳╳╳╳╳╳╳╳╳╳╳╳╳╳╳╳╳╳╳╳╳╳╳╳╳╳
                    ╱╱╱╱╳╳╳╳╳╳╳╳╳╳╳╳╳╳╳╳╳╳╳╳╳╳╳╳╳╳╳╳╳╳╳╳╳╳╳╳╳╳

  40,000 pounds sterling      380,000 pounds sterling        0 pounds sterling
       ╱ only Ann ╱                 ╳ shared ╳                 ╲ only Bob ╲

                         They already agree on 90% of it.
                     One pane is worth 5,000 pounds sterling.

