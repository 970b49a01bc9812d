
                           Estate
    Ann                                               Bob
▄▄▄▄▄▄▄▄▄▄▄▄             ·  ▄███▄  ·             ▄▄▄▄▄▄▄▄▄▄▄▄
│▄▄▄▄▄▄▄▄▄▄│              · ▀███▀ ·              │▄▄▄▄▄▄▄▄▄▄│
│≡        ≡│ ╭────────────────◆────────────────╮ │≡        ≡│
│≡  ╭──╮  ≡│━◉                                 ◉━│≡  ╭──╮  ≡│
│≡  (••)  ≡│ ╰─────────╥─────────────╥─────────╯ │≡  (••)  ≡│
│≡ ╭╰──╯╮ ≡│           ╳╳╳╳╳╳╳╳╳╳╳╳╳╳╳           │≡ ╭╰──╯╮ ≡│
│▀▀▀▀▀▀▀▀▀▀│           ╳╳╳╳╳╳╳╳╳╳╳╳╳╳╳           │▀▀▀▀▀▀▀▀▀▀│
│ ─┴─      │           ╳╳╳╳╳╳╳╳╳╳╳╳╳╳╳           │ ─┴─      │
│          │           ╳╳╳╳╳╳╳╳╳╳╳╳╳╳╳           │          │
│      ─┬─ │           ╳╳╳╳╳╳╳╳╳╳╳╳╳╳╳           │      ─┬─ │
│          │                 ╳╳╳╳╳╳╳╳╳           │          │
│   ─┴─    │                Farm                 │   ─┴─    │
│          │  4,200,000 euros = 4,200,000 euros  │          │
│ ─┴─      │                                     │ ─┴─      │
                ┊ ┊ ┊  ┊ ┊ ┊ ┊┊ ┊  ┊ ┊ ┊ ┊ ┊
             ┊  ┊ ┊  ┊  ┊ ┊  ┊┊  ┊  ┊ ┊  ┊ ┊  ┊
         ╳╳╳╳╳╳╳╳╳╳╳╳╳╳╳╳╳╳╳╳╳╳╳╳╳╳╳╳╳╳╳╳╳╳╳╳╳╳╳╳╳╳
         ╳╳╳╳╳╳╳╳╳╳╳╳╳╳╳╳╳╳╳╳╳╳╳╳╳╳╳╳╳╳╳╳╳╳╳╳╳╳╳╳╳╳

       0 euros         4,200,000 euros         0 euros
    ╱ only Ann ╱         ╳ shared ╳         ╲ only Bob ╲

              They already agree on all of it.
               One pane is worth 50,000 euros.

