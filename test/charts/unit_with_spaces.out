
                                  The garden
    Ann                                                                 Bob
▄▄▄▄▄▄▄▄▄▄▄▄                      ·  ▄███▄  ·                      ▄▄▄▄▄▄▄▄▄▄▄▄
│▄▄▄▄▄▄▄▄▄▄│                       · ▀███▀ ·                       │▄▄▄▄▄▄▄▄▄▄│
│≡≡      ≡≡│ ╭─────────────────────────◆─────────────────────────╮ │≡≡      ≡≡│
│≡≡ ╭──╮ ≡≡│━◉                                                   ◉━│≡≡ ╭──╮ ≡≡│
│≡≡ (••) ≡≡│ ╰───────────────────────────────────╥─────────╥─────╯ │≡≡ (••) ≡≡│
│≡≡╭╰──╯╮≡≡│                                     ╳╳╳╳   ╳╲╲╲       │≡≡╭╰──╯╮≡≡│
│▀▀▀▀▀▀▀▀▀▀│                                   ╳╳╳╳╳╳╳╳╳╳╲╲╲╲╲     │▀▀▀▀▀▀▀▀▀▀│
│ ─┴─      │                                      ╳╳╳╳╳╳╳╲╲  ╲     │ ─┴─      │
│          │                                      ╳╳╳╳╳╳╲╲╲        │          │
│      ─┬─ │                                      ╳╳╳╳╳╳╲╲╲        │      ─┬─ │
│          │                                      ╳╳╳╳╳╳╲╲╲        │          │
│   ─┴─    │                                        Shed           │   ─┴─    │
│          │                                100 sq ft < 150 sq ft  │          │
│ ─┴─      │                                                       │ ─┴─      │
                   ┊ ┊ ┊ ┊ ┊ ┊  ┊ ┊ ┊ ┊┊ ┊  ┊ ┊ ┊ ┊ ┊ ┊ ┊  ┊
               ┊ ┊  ┊ ┊  ┊ ┊  ┊  ┊ ┊  ┊┊  ┊  ┊ ┊  ┊ ┊  ┊ ┊  ┊  ┊
         ╳╳╳╳╳╳╳╳╳╳╳╳╳╳╳╳╳╳╳╳╳╳╳╳╳╳╳╳╳╳╳╳╳╳╳╳╳╳╳╳╲╲╲╲╲╲╲╲╲╲╲╲╲╲╲╲╲╲╲╲

          0 sq ft                  100 sq ft                 50 sq ft
       ╱ only Ann ╱               ╳ shared ╳               ╲ only Bob ╲

                                 In the basket
                                     Lawn
                        1,500 sq ft > 1,234.5678 sq ft

                       They already agree on 80% of it.
           Leaving out the basket, they already agree on 66% of it.
                         One pane is worth 2.5 sq ft.

