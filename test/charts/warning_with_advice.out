
                                 Mum's estate
     Jo                                                                 Sam
▄▄▄▄▄▄▄▄▄▄▄▄                      ·  ▄███▄  ·                      ▄▄▄▄▄▄▄▄▄▄▄▄
│▄▄▄▄▄▄▄▄▄▄│                       · ▀███▀ ·                       │▄▄▄▄▄▄▄▄▄▄│
│≡▌      ▐≡│ ╭─────────────────────────◆─────────────────────────╮ │≡▌      ▐≡│
│≡▌ ╭──╮ ▐≡│━◉                                                   ◉━│≡▌ ╭──╮ ▐≡│
│≡▌ (••) ▐≡│ ╰╥─────────────╥──────────────────────────╥─────────╯ │≡▌ (••) ▐≡│
│≡▌╭╰──╯╮▐≡│  ╱╳╳╳╳╳╳╳╳╳╳╳╳╳╳                        Ring          │≡▌╭╰──╯╮▐≡│
│▀▀▀▀▀▀▀▀▀▀│  ╱╳╳╳╳╳╳╳╳╳╳╳╳╳╳                     1500 < 3800      │▀▀▀▀▀▀▀▀▀▀│
│ ─┴─      │  ╱╳╳╳╳╳╳╳╳╳╳╳╳╳╳                                      │ ─┴─      │
│          │  ╱╳╳╳╳╳╳╳╳╳╳╳╳╳╳                                      │          │
│      ─┬─ │  ╱╱╳╳╳╳╳╳╳╳╳╳╳╳╳                                      │      ─┬─ │
│          │  ╱╱╳╳╳╳╳╳╳                                            │          │
│   ─┴─    │       House                                           │   ─┴─    │
│          │  420000 > 380000                                      │          │
│ ─┴─      │                                                       │ ─┴─      │
│          │━○───────────╥────────────────────────╥──────────────○━│          │
│      ─┬─ │             ╳                    Paintings            │      ─┬─ │
│          │            Car                  900 < 2200            │          │
│   ─┴─    │        9000 > 7000                                    │   ─┴─    │
│          │                                                       │          │
│ ─┴─      │━○────────────╥─────────────────────╥────────────────○━│ ─┴─      │
│          │            Piano                 Tools                │          │
│      ─┬─ │         2400 > 600             300 < 800              │      ─┬─ │
│          │                                                       │          │
                         ┊ ┊ ┊  ┊ ┊ ┊ ┊┊ ┊  ┊ ┊ ┊ ┊ ┊
                      ┊  ┊ ┊  ┊  ┊ ┊  ┊┊  ┊  ┊ ┊  ┊ ┊  ┊
                  ╱╱╱╱╳╳╳╳╳╳╳╳╳╳╳╳╳╳╳╳╳╳╳╳╳╳╳╳╳╳╳╳╳╳╳╳╳╳╳╳╳╳╳
                  ╱╱╱╱╳╳╳╳╳╳╳╳╳╳╳╳╳╳╳╳╳╳╳╳╳╳╳╳╳╳╳╳╳╳╳╳╳╳╳╳╳╳

           43800                    390300                     4100
        ╱ only Jo ╱               ╳ shared ╳               ╲ only Sam ╲

                       They already agree on 89% of it.
  One pane is worth 5000. Each color of a garment is rounded to whole panes.
          5 items have a color too small for a pane. Try --pane 500.

