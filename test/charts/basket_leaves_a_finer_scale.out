
                                 Mum's estate
     Jo                                                                 Sam
▄▄▄▄▄▄▄▄▄▄▄▄                      ·  ▄███▄  ·                      ▄▄▄▄▄▄▄▄▄▄▄▄
│▄▄▄▄▄▄▄▄▄▄│                       · ▀███▀ ·                       │▄▄▄▄▄▄▄▄▄▄│
│≡▌      ▐≡│ ╭─────────────────────────◆─────────────────────────╮ │≡▌      ▐≡│
│≡▌ ╭──╮ ▐≡│━◉                                                   ◉━│≡▌ ╭──╮ ▐≡│
│≡▌ (••) ▐≡│ ╰──╥─────────────╥──────────╥──╥────────╥─────╥─────╯ │≡▌ (••) ▐≡│
│≡▌╭╰──╯╮▐≡│    ╱╱╱╳╳╳╳╳╳╳╳╳╳╳╳          ╲╲╲╲        ╳╳╳ ╲╲╲       │≡▌╭╰──╯╮▐≡│
│▀▀▀▀▀▀▀▀▀▀│    ╱╱╱╳╳╳╳╳╳╳╳╳╳╳╳          ╲╲╲╲       ╳╳╳╳╲╲╲╲╲      │▀▀▀▀▀▀▀▀▀▀│
│ ─┴─      │    ╱╱╱╳╳╳╳╳╳╳╳╳╳╳╳          ╳╳╲╲╲╲╲    ╳ ╳╳╲╲╲ ╲╲     │ ─┴─      │
│          │    ╱╱╱╳╳╳╳╳╳╳╳╳╳╳╳           ╳╳╳╳╳╳╳     ╳╳╲╲╲        │          │
│      ─┬─ │    ╱╱╱╱╳╳╳╳╳╳╳╳╳╳╳          Paintings    ╳╳╲╲╲        │      ─┬─ │
│          │    ╱╱╱╱╳╳╳╳╳╳╳╳╳╳╳         900 < 2200    ╳╲╲╲╲        │          │
│   ─┴─    │          Car                              Ring        │   ─┴─    │
│          │      9000 > 7000                       1500 < 3800    │          │
│ ─┴─      │                                                       │ ─┴─      │
│          │━○───────────╥──╥──────────────────╥╥────────────────○━│          │
│      ─┬─ │             ╱╱╱╱                  ╲╲                  │      ─┬─ │
│          │             ╱╱╱╱                  ╲╲                  │          │
│   ─┴─    │             ╱╱╱╱                  ╳╳╳╲                │   ─┴─    │
│          │           ╱╱╱╱╱╱                  Tools               │          │
│ ─┴─      │          ╳╳╳╳╳╳                 300 < 800             │ ─┴─      │
│          │           Piano                                       │          │
│      ─┬─ │        2400 > 600                                     │      ─┬─ │
│          │                                                       │          │
                   ┊ ┊ ┊ ┊ ┊ ┊  ┊ ┊ ┊ ┊┊ ┊  ┊ ┊ ┊ ┊ ┊ ┊ ┊  ┊
               ┊ ┊  ┊ ┊  ┊ ┊  ┊  ┊ ┊  ┊┊  ┊  ┊ ┊  ┊ ┊  ┊ ┊  ┊  ┊
         ╱╱╱╱╱╱╱╱╱╱╱╱╱╳╳╳╳╳╳╳╳╳╳╳╳╳╳╳╳╳╳╳╳╳╳╳╳╳╳╳╳╳╳╳╳╳╳╲╲╲╲╲╲╲╲╲╲╲╲╲╲
         ╱╱╱╱╱╱╱╱╱╱╱╱╱╳╳╳╳╳╳╳╳╳╳╳╳╳╳╳╳╳╳╳╳╳╳╳╳╳╳╳╳╳╳╳╳╳╳╲╲╲╲╲╲╲╲╲╲╲╲╲╲
         ╱╱╱╱╱╱╱╱╱╱╱╱╳╳╳╳╳╳╳╳╳╳╳╳╳╳╳╳╳╳╳╳╳╳╳╳╳╳╳╳╳╳╳╳╳╳╳╲╲╲╲╲╲╲╲╲╲╲╲╲

           3800                      10300                     4100
        ╱ only Jo ╱               ╳ shared ╳               ╲ only Sam ╲

                                 In the basket
                                     House
                                420000 > 380000

                       They already agree on 89% of it.
           Leaving out the basket, they already agree on 56% of it.
                            One pane is worth 100.

