
                           What the chores are worth
    Rosa                                                               Bruno
▄▄▄▄▄▄▄▄▄▄▄▄                      ·  ▄███▄  ·                      ▄▄▄▄▄▄▄▄▄▄▄▄
│▄▄▄▄▄▄▄▄▄▄│                       · ▀███▀ ·                       │▄▄▄▄▄▄▄▄▄▄│
│≡≡      ≡≡│ ╭─────────────────────────◆─────────────────────────╮ │≡≡      ≡≡│
│≡≡ ╭──╮ ≡≡│━◉                                                   ◉━│≡≡ ╭──╮ ≡≡│
│≡≡ (••) ≡≡│ ╰───╥───────╥──────────────╥─╥─────╥─────────────╥──╯ │≡≡ (••) ≡≡│
│≡≡╭╰──╯╮≡≡│     ╱╱╳   ╳╳╳              ╳╳╳     ╳╳╳╳╳╳╳╳╳╳╳╳╳╲╲    │≡≡╭╰──╯╮≡≡│
│▀▀▀▀▀▀▀▀▀▀│   ╱╱╱╱╳╳╳╳╳╳╳╳╳            ╳╳╳     ╳╳╳╳╳╳╳╳╳╳╳╳╳╲╲    │▀▀▀▀▀▀▀▀▀▀│
│      ─┴─ │  ╱╱╱ ╱╳╳╳╳╳╳ ╳╳╳         ╳╳╳╳╳     ╳╳╳╳╳╳╳╳╳╳╳╳╳╲╲    │      ─┴─ │
│          │      ╱╳╳╳╳╳╳            ╳╳╳╳╳      ╳╳╳╳╳╳╳╳╳╳╳╳╳╲╲    │          │
│ ─┬─      │      ╱╱╳╳╳╳╳           The cat     ╳╳╳╳╳╳╳╳╳╳╳╳╳╲╲    │ ─┬─      │
│          │      ╱╱╳╳╳╳╳           16 = 16               ╳╳╳╲╲    │          │
│    ─┴─   │     Scrubbing                          Cooking        │    ─┴─   │
│          │      the bath                          68 < 80        │          │
│      ─┴─ │      53 > 38                                          │      ─┴─ │
│          │                                                       │          │
│ ─┬─      │━○─────────────╥─╥─────────────────────╥─╥───────────○━│ ─┬─      │
│          │               ╱╱╱                     ╲╲╲             │          │
│    ─┴─   │               ╱╱╳                     ╲╲╲             │    ─┴─   │
│          │              ╳╳╳╳                     ╲╲╲             │          │
│      ─┴─ │            ╳╳╳╳╳                      ╳╳╳╳            │      ─┴─ │
│          │         Watering the                   ╳╳╳╳╳          │          │
│ ─┬─      │             fern                       Bins           │ ─┬─      │
│          │           15 > 10                     9 < 18          │          │
│    ─┴─   │                                                       │    ─┴─   │
│          │━○──────────╥───────╥────────────╥─────╥─────────────○━│          │
│      ─┴─ │            ╳╳╳   ╳╳╳            ╳╳╳ ╳╳╳               │      ─┴─ │
│          │          ╱╱╳╳╳╳╳╳╳╳╳╳╳         ╳╳╳╳╳╳╳╳╲              │          │
│ ─┬─      │          ╱╱ ╳╳╳╳╳╳╳ ╳╳        ╳╳ ╳╳╳╳╳ ╲╲             │ ─┬─      │
│          │             ╳╳╳╳╳╳╳              ╳╳╳╳╳                │          │
│    ─┴─   │             ╳╳╳╳╳╳╳              ╳╳╳╳╳                │    ─┴─   │
│          │            The dishes           Laundry               │          │
│      ─┴─ │             44 > 40             31 < 34               │      ─┴─ │
│          │                                                       │          │
                 ┊ ┊ ┊ ┊ ┊ ┊ ┊  ┊ ┊ ┊ ┊┊ ┊  ┊ ┊ ┊ ┊ ┊ ┊ ┊  ┊ ┊
            ┊  ┊ ┊  ┊ ┊  ┊ ┊  ┊  ┊ ┊  ┊┊  ┊  ┊ ┊  ┊ ┊  ┊ ┊  ┊  ┊ ┊
       ╱╱╱╱╱╱╳╳╳╳╳╳╳╳╳╳╳╳╳╳╳╳╳╳╳╳╳╳╳╳╳╳╳╳╳╳╳╳╳╳╳╳╳╳╳╳╳╳╳╳╳╳╳╳╳╳╳╳╳╲╲╲╲╲╲
       ╱╱╱╱╱╱╳╳╳╳╳╳╳╳╳╳╳╳╳╳╳╳╳╳╳╳╳╳╳╳╳╳╳╳╳╳╳╳╳╳╳╳╳╳╳╳╳╳╳╳╳╳╳╳╳╳╳╳╳╲╲╲╲╲╲
       ╱╱╱╱╱╱╳╳╳╳╳╳╳╳╳╳╳╳╳╳╳╳╳╳╳╳╳╳╳╳╳╳╳╳╳╳╳╳╳╳╳╳╳╳╳╳╳╳╳╳╳╳╳╳╳╳╳╳╳╲╲╲╲╲╲
       ╱╱╱╱╱╱╳╳╳╳╳╳╳╳╳╳╳╳╳╳╳╳╳╳╳╳╳╳╳╳╳╳╳╳╳╳╳╳╳╳╳╳╳╳╳╳╳╳╳╳╳╳╳╳╳╳╳╳╳╲╲╲╲╲╲

             24                       212                        24
       ╱ only Rosa ╱               ╳ shared ╳              ╲ only Bruno ╲

                        They already agree on 81% of it.
                              One pane is worth 1.

