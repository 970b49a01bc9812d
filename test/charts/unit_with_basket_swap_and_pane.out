
                                  Mum's estate
    Sam                                                                 Jo
▄▄▄▄▄▄▄▄▄▄▄▄                      ·  ▄███▄  ·                      ▄▄▄▄▄▄▄▄▄▄▄▄
│▄▄▄▄▄▄▄▄▄▄│                       · ▀███▀ ·                       │▄▄▄▄▄▄▄▄▄▄│
│≡▌      ▐≡│ ╭─────────────────────────◆─────────────────────────╮ │≡▌      ▐≡│
│≡▌ ╭──╮ ▐≡│━◉                                                   ◉━│≡▌ ╭──╮ ▐≡│
│≡▌ (••) ▐≡│ ╰─────────────────────────╥──╥───────╥─────────────╥╯ │≡▌ (••) ▐≡│
│≡▌╭╰──╯╮▐≡│                           ╳╳╳╳       ╳╳╳╳╳╳╳╳╳╳╳╳╲╲╲  │≡▌╭╰──╯╮▐≡│
│▀▀▀▀▀▀▀▀▀▀│                           ╳╳╳╳       ╳╳╳╳╳╳╳╳╳╳╳╳╲╲╲  │▀▀▀▀▀▀▀▀▀▀│
│      ─┴─ │                           ╳╳╳╳       ╳╳╳╳╳╳╳╳╳╳╳╳╲╲╲  │      ─┴─ │
│          │                         ╳╳╳╳╳╳       ╳╳╳╳╳╳╳╳╳╳╳╳╲╲╲  │          │
│ ─┬─      │                        ╳╳╳╳╳╳           ╳╳╳╳╳╳╳╳╲╲╲╲  │ ─┬─      │
│          │                         Tools             Clock       │          │
│    ─┴─   │                      $300 = $300       $700 < $900    │    ─┴─   │
│          │                                                       │          │
                        ┊ ┊ ┊ ┊ ┊ ┊  ┊ ┊┊ ┊ ┊ ┊  ┊ ┊ ┊ ┊
                     ┊ ┊  ┊ ┊  ┊ ┊  ┊  ┊┊  ┊ ┊  ┊  ┊ ┊  ┊ ┊
                ╳╳╳╳╳╳╳╳╳╳╳╳╳╳╳╳╳╳╳╳╳╳╳╳╳╳╳╳╳╳╳╳╳╳╳╳╳╳╳╳╲╲╲╲╲╲╲╲
                ╳╳╳╳╳╳╳╳╳╳╳╳╳╳╳╳╳╳╳╳╳╳╳╳╳╳╳╳╳╳╳╳╳╳╳╳╳╳╳╳╲╲╲╲╲╲╲╲

             $0                      $1,000                     $200
        ╱ only Sam ╱               ╳ shared ╳               ╲ only Jo ╲

                                 In the basket
                                     House
                           $1,180,000.50 < $1,250,000
                                     Stamp
                                  $0 < $0.125

                        They already agree on 94% of it.
            Leaving out the basket, they already agree on 83% of it.
                           One pane is worth $12.50.

