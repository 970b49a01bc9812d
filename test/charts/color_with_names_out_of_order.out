[24;38;5;234;48;5;234m                                                           [0m
[24;38;5;234;48;5;234m                            [24;38;5;255;48;5;234mPets[24;38;5;234;48;5;234m                           [0m
[24;38;5;234;48;5;234m    [24;38;5;204;48;5;234mZoe[24;38;5;234;48;5;234m                                             [24;38;5;75;48;5;234mAlf[24;38;5;234;48;5;234m    [0m
[24;38;5;246;48;5;234m▄▄▄▄▄▄▄▄▄▄▄▄[24;38;5;234;48;5;234m            [24;38;5;220;48;5;234m·  ▄███▄  ·[24;38;5;234;48;5;234m            [24;38;5;246;48;5;234m▄▄▄▄▄▄▄▄▄▄▄▄[0m
[24;38;5;236;48;5;238m│[24;38;5;246;48;5;238m▄▄▄▄▄▄▄▄▄▄[24;38;5;236;48;5;238m│[24;38;5;234;48;5;234m            [24;38;5;220;48;5;234m · ▀███▀ · [24;38;5;234;48;5;234m            [24;38;5;236;48;5;238m│[24;38;5;246;48;5;238m▄▄▄▄▄▄▄▄▄▄[24;38;5;236;48;5;238m│[0m
[24;38;5;236;48;5;238m│[24;38;5;22;48;5;29m≡≡[24;38;5;29;48;5;222m▌[24;38;5;16;48;5;222m    [24;38;5;29;48;5;222m▐[24;38;5;22;48;5;29m≡≡[24;38;5;236;48;5;238m│[24;38;5;234;48;5;234m [24;38;5;180;48;5;234m╭───────────────[24;38;5;222;48;5;234m◆[24;38;5;180;48;5;234m───────────────╮[24;38;5;234;48;5;234m [24;38;5;236;48;5;238m│[24;38;5;22;48;5;29m≡≡[24;38;5;29;48;5;222m▌[24;38;5;16;48;5;222m    [24;38;5;29;48;5;222m▐[24;38;5;22;48;5;29m≡≡[24;38;5;236;48;5;238m│[0m
[24;38;5;236;48;5;238m│[24;38;5;22;48;5;29m≡≡[24;38;5;29;48;5;222m▌[24;38;5;16;48;5;222m╭──╮[24;38;5;29;48;5;222m▐[24;38;5;22;48;5;29m≡≡[24;38;5;236;48;5;238m│[24;38;5;246;48;5;234m━◉                               ◉━[24;38;5;236;48;5;238m│[24;38;5;22;48;5;29m≡≡[24;38;5;29;48;5;222m▌[24;38;5;16;48;5;222m╭──╮[24;38;5;29;48;5;222m▐[24;38;5;22;48;5;29m≡≡[24;38;5;236;48;5;238m│[0m
[24;38;5;236;48;5;238m│[24;38;5;22;48;5;29m≡≡[24;38;5;29;48;5;222m▌[24;38;5;16;48;5;222m(••)[24;38;5;29;48;5;222m▐[24;38;5;22;48;5;29m≡≡[24;38;5;236;48;5;238m│[24;38;5;234;48;5;234m [24;38;5;180;48;5;234m╰──[24;38;5;222;48;5;234m╥╥[24;38;5;180;48;5;234m───────────────────────────╯[24;38;5;234;48;5;234m [24;38;5;236;48;5;238m│[24;38;5;22;48;5;29m≡≡[24;38;5;29;48;5;222m▌[24;38;5;16;48;5;222m(••)[24;38;5;29;48;5;222m▐[24;38;5;22;48;5;29m≡≡[24;38;5;236;48;5;238m│[0m
[24;38;5;236;48;5;238m│[24;38;5;22;48;5;29m≡≡[24;38;5;29;48;5;222m▌[24;38;5;16;48;5;222m╰──╯[24;38;5;29;48;5;222m▐[24;38;5;22;48;5;29m≡≡[24;38;5;236;48;5;238m│[24;38;5;234;48;5;234m    [4;38;5;16;48;5;197m▕[4;38;5;16;48;5;124m▕[24;38;5;234;48;5;234m                             [24;38;5;236;48;5;238m│[24;38;5;22;48;5;29m≡≡[24;38;5;29;48;5;222m▌[24;38;5;16;48;5;222m╰──╯[24;38;5;29;48;5;222m▐[24;38;5;22;48;5;29m≡≡[24;38;5;236;48;5;238m│[0m
[24;38;5;236;48;5;238m│[24;38;5;246;48;5;238m▀▀▀▀▀▀▀▀▀▀[24;38;5;236;48;5;238m│[24;38;5;234;48;5;234m    [4;38;5;16;48;5;204m▕[4;38;5;16;48;5;135m▕[24;38;5;234;48;5;234m                             [24;38;5;236;48;5;238m│[24;38;5;246;48;5;238m▀▀▀▀▀▀▀▀▀▀[24;38;5;236;48;5;238m│[0m
[24;38;5;236;48;5;238m│      ─┴─ │[24;38;5;234;48;5;234m   [4;38;5;16;48;5;129m▕[4;38;5;16;48;5;135m▕[4;38;5;16;48;5;129m▕[24;38;5;234;48;5;234m                             [24;38;5;236;48;5;238m│      ─┴─ │[0m
[24;38;5;236;48;5;238m│          │[24;38;5;234;48;5;234m   [24;38;5;255;48;5;234mCat[24;38;5;234;48;5;234m                             [24;38;5;236;48;5;238m│          │[0m
[24;38;5;236;48;5;238m│ ─┬─      │[24;38;5;234;48;5;234m  [24;38;5;204;48;5;234m7[24;38;5;234;48;5;234m [24;38;5;246;48;5;234m>[24;38;5;234;48;5;234m [24;38;5;75;48;5;234m4[24;38;5;234;48;5;234m                            [24;38;5;236;48;5;238m│ ─┬─      │[0m
[24;38;5;236;48;5;238m│          │[24;38;5;234;48;5;234m                                   [24;38;5;236;48;5;238m│          │[0m
[24;38;5;235;48;5;235m                             [24;38;5;125;48;5;235m┊[24;38;5;97;48;5;235m┊[24;38;5;235;48;5;235m                            [0m
[24;38;5;235;48;5;235m                             [24;38;5;125;48;5;235m┊[24;38;5;97;48;5;235m┊[24;38;5;235;48;5;235m                            [0m
[24;38;5;235;48;5;235m                          [4;38;5;16;48;5;197m▕▕▕[4;38;5;16;48;5;135m▕▕▕▕[24;38;5;235;48;5;235m                          [0m
[24;38;5;235;48;5;235m                                                           [0m
[24;38;5;235;48;5;235m         [24;38;5;204;48;5;235m3[24;38;5;235;48;5;235m                   [24;38;5;177;48;5;235m4[24;38;5;235;48;5;235m                   [24;38;5;75;48;5;235m0[24;38;5;235;48;5;235m         [0m
[24;38;5;235;48;5;235m    [24;38;5;197;48;5;235m•[24;38;5;235;48;5;235m [24;38;5;204;48;5;235monly Zoe[24;38;5;235;48;5;235m [24;38;5;197;48;5;235m•[24;38;5;235;48;5;235m         [24;38;5;135;48;5;235m•[24;38;5;235;48;5;235m [24;38;5;177;48;5;235mshared[24;38;5;235;48;5;235m [24;38;5;135;48;5;235m•[24;38;5;235;48;5;235m         [24;38;5;33;48;5;235m•[24;38;5;235;48;5;235m [24;38;5;75;48;5;235monly Alf[24;38;5;235;48;5;235m [24;38;5;33;48;5;235m•[24;38;5;235;48;5;235m   [0m
[24;38;5;235;48;5;235m                                                           [0m
[24;38;5;235;48;5;235m              [24;38;5;255;48;5;235mThey already agree on 57% of it.[24;38;5;235;48;5;235m             [0m
[24;38;5;235;48;5;235m                    [24;38;5;246;48;5;235mOne pane is worth 1.[24;38;5;235;48;5;235m                   [0m
[24;38;5;235;48;5;235m                                                           [0m
