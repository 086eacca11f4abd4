?evening=kitchen&dance=1 The Postie’s Fancy
figures: willow star reel corners
card: corners star willow reel; finish: CI DA MK
memories: 1 A beside I, 2 K place 3, 2 I place 0, 3 D place 2

?evening=kitchen&dance=2 Granny Munro’s Farewell
figures: cast star reel corners
card: cast reel star reel; finish: CI MA KD
memories: 1 D place 2, 2 I place 5, 3 K place 0, 3 A place 3

?evening=kitchen&dance=3 The Ferryman’s Rant
figures: cast arch corners poussette
card: poussette cast corners arch; finish: AD MK CI
memories: 1 D beside C, 2 M beside I, 3 D place 5, 3 A window

?evening=kitchen&dance=4 The Minister’s Delight
figures: cross cast arch reel
card: cross arch cross reel; finish: CI AM DK
memories: 1 I place 2, 2 K place 0, 3 A place 2, 3 D opposite K

?evening=kitchen&dance=5 Miss Baird’s Muddle
figures: cast willow star petronella
card: star cast willow cast; finish: IC AM DK
memories: 1 C row 0, 2 A place 1, 2 M beside D, 3 I place 2

?evening=kitchen&dance=6 The Selkie’s Return
figures: willow reel corners poussette
card: corners reel corners poussette; finish: MA KD CI
memories: 1 M place 1, 1 A row 2, 2 D opposite A, 3 I place 3

?evening=kitchen&dance=7 The Piper’s Frolic
figures: cast arch corners petronella
card: corners arch corners arch; finish: CD IA KM
memories: 1 C beside K, 2 M place 3, 3 I row 0, 3 D place 5

?evening=kitchen&dance=8 Wee Hamish’s Fancy
figures: arch corners poussette petronella
card: arch corners petronella poussette; finish: IK AC MD
memories: 1 I beside M, 1 M opposite A, 2 A opposite M, 2 K row 0, 3 D row 1

?evening=kitchen&dance=9 The Laird’s Farewell
figures: cast reel poussette petronella
card: reel petronella cast poussette; finish: IM DK CA
memories: 1 I opposite C, 2 C place 4, 2 K row 0, 3 M place 1

?evening=kitchen&dance=10 The Crofter’s Rant
figures: cross cast arch poussette
card: cast poussette cross arch; finish: KD IC MA
memories: 1 I place 1, 2 K door, 3 C place 1, 3 M opposite A

?evening=kitchen&dance=11 Auntie Jean’s Delight
figures: willow arch circle petronella
card: arch petronella arch circle; finish: DA MC IK
memories: 1 K beside M, 2 C row 2, 3 I place 5, 3 M place 4

?evening=kitchen&dance=12 The Postie’s Muddle
figures: cast willow arch reel
card: arch willow reel cast; finish: CI AM KD
memories: 1 A place 2, 2 C row 1, 3 K beside C, 3 M beside I

?evening=hall&dance=1 Granny Munro’s Return
figures: willow arch poussette petronella
card: willow poussette petronella arch petronella; finish: MD IK CA
memories: 1 C beside D, 2 K beside A, 3 A beside C, 4 I opposite C

?evening=hall&dance=2 The Ferryman’s Frolic
figures: willow arch poussette petronella
card: petronella willow poussette arch petronella; finish: CD KA IM
memories: 1 M place 1, 2 I place 0, 3 A beside K, 4 C place 0

?evening=hall&dance=3 The Minister’s Fancy
figures: willow reel corners petronella
card: willow reel petronella corners petronella; finish: CA IM KD
memories: 1 K row 1, 2 A beside K, 3 M opposite A, 4 I opposite K

?evening=hall&dance=4 Miss Baird’s Farewell
figures: cast arch circle reel
card: arch reel cast circle reel; finish: IK CM DA
memories: 1 C place 4, 2 M beside I, 3 D place 2, 4 A beside M

?evening=hall&dance=5 The Selkie’s Rant
figures: cross cast arch petronella
card: cross petronella arch petronella cross; finish: KI DA CM
memories: 1 C beside A, 2 I beside C, 3 K place 1, 4 A beside M

?evening=hall&dance=6 The Piper’s Delight
figures: willow reel corners petronella
card: petronella willow corners willow reel; finish: KA MI CD
memories: 1 C opposite D, 2 D row 1, 3 A place 0, 4 M beside C

?evening=hall&dance=7 Wee Hamish’s Muddle
figures: star reel corners petronella
card: corners reel star reel corners; finish: CM AD IK
memories: 1 M opposite K, 2 K row 2, 3 I beside A, 4 C place 5

?evening=hall&dance=8 The Laird’s Return
figures: cross willow star petronella
card: petronella cross willow star willow; finish: IK AM DC
memories: 1 I opposite K, 2 A row 0, 3 M beside C, 3 D row 1, 4 C beside I

?evening=hall&dance=9 The Crofter’s Frolic
figures: willow star reel corners
card: corners reel star reel willow; finish: AD IC MK
memories: 1 M place 1, 2 C place 2, 3 D place 3, 4 I opposite C

?evening=hall&dance=10 Auntie Jean’s Fancy
figures: cross star corners poussette
card: star poussette cross star poussette; finish: DK AM IC
memories: 1 M row 1, 2 K door, 3 C row 0, 4 I place 2

?evening=hall&dance=11 The Postie’s Farewell
figures: cast willow arch petronella
card: willow petronella arch petronella willow; finish: IA CK MD
memories: 1 A place 5, 2 C opposite I, 3 I place 3, 4 M opposite D

?evening=hall&dance=12 Granny Munro’s Rant
figures: cross cast arch circle
card: arch circle arch cross cast; finish: DA KC MI
memories: 1 A window, 2 K row 1, 3 C place 4, 4 D beside M

?evening=wedding&dance=1 The Ferryman’s Delight
figures: cross arch reel poussette petronella
card: cross arch petronella arch reel; finish: CD MA RF IK
memories: 1 R place 6, 2 K opposite D, 3 M place 2, 4 C row 3

?evening=wedding&dance=2 The Minister’s Muddle
figures: cast arch circle reel poussette
card: cast poussette circle reel arch; finish: DC RM FK AI
memories: 1 C window, 3 K row 2, 4 M place 1, 4 A window

?evening=wedding&dance=3 Miss Baird’s Return
figures: cast arch star corners poussette
card: poussette star cast star arch; finish: IC RF AM DK
memories: 1 I beside R, 3 D place 4, 3 F beside D, 4 C door

?evening=wedding&dance=4 The Selkie’s Frolic
figures: cast willow star poussette petronella
card: poussette petronella star cast willow; finish: RK FD IC AM
memories: 1 I beside R, 2 R place 4, 3 F place 6, 4 M opposite A

?evening=wedding&dance=5 The Piper’s Fancy
figures: cross cast willow star corners
card: corners willow cast willow star; finish: RM AF CI KD
memories: 1 D row 2, 2 R place 7, 3 C place 6, 3 A door

?evening=wedding&dance=6 Wee Hamish’s Farewell
figures: cross cast willow corners poussette
card: corners cross corners willow poussette; finish: IC KD RF AM
memories: 2 K beside I, 2 I beside M, 2 A row 3, 3 F opposite R

?evening=wedding&dance=7 The Laird’s Rant
figures: cross willow circle poussette petronella
card: cross circle petronella poussette cross; finish: MI AK FR DC
memories: 1 A beside C, 2 D opposite F, 3 C beside K, 4 R window

?evening=wedding&dance=8 The Crofter’s Delight
figures: cast star reel corners petronella
card: corners petronella cast reel corners; finish: IM DF KA CR
memories: 1 F place 6, 2 C beside R, 3 D row 2, 4 K row 2

?evening=wedding&dance=9 Auntie Jean’s Muddle
figures: cast willow arch circle reel
card: willow cast circle arch reel; finish: CR MK FD IA
memories: 1 K beside R, 2 M place 4, 3 A row 3, 4 D beside A

?evening=wedding&dance=10 The Postie’s Return
figures: willow arch circle reel petronella
card: reel arch willow circle petronella; finish: DF CR KI MA
memories: 2 I opposite C, 2 M door, 3 R row 0, 4 K beside I

?evening=wedding&dance=11 Granny Munro’s Frolic
figures: cast arch star corners poussette
card: arch corners poussette star cast; finish: RK DF CI MA
memories: 1 K beside I, 2 A place 2, 3 C place 6, 4 R beside M

?evening=wedding&dance=12 The Ferryman’s Fancy
figures: cast arch reel corners poussette
card: reel corners poussette cast corners; finish: RK AF CI MD
memories: 1 K beside R, 2 A opposite F, 3 R row 0, 4 M row 3

?evening=hogmanay&dance=1 The Minister’s Farewell
figures: cross cast willow circle poussette petronella
card: cross circle cast cross petronella willow; finish: CR FI DM KA
memories: 2 R beside K, 2 F opposite D, 3 A row 0, 5 C beside A

?evening=hogmanay&dance=2 Miss Baird’s Rant
figures: cast willow arch star reel poussette
card: poussette arch willow cast willow reel; finish: IC AM KD FR
memories: 2 F beside C, 2 I beside M, 3 R door, 3 C beside F, 5 I place 6, 5 M beside C

?evening=hogmanay&dance=3 The Selkie’s Delight
figures: cross cast willow arch star corners
card: willow corners star cast cross cast; finish: RF CM DK AI
memories: 2 A opposite I, 3 D place 1, 4 C row 2, 5 F beside I

?evening=hogmanay&dance=4 The Piper’s Muddle
figures: willow arch circle reel corners petronella
card: willow circle arch reel willow arch; finish: KM FI DC AR
memories: 1 K door, 2 R opposite A, 3 D row 1, 4 I beside K

?evening=hogmanay&dance=5 Wee Hamish’s Return
figures: cross cast willow circle reel petronella
card: willow cross reel circle cast petronella; finish: KM IF DA CR
memories: 1 A row 3, 2 R place 4, 3 D row 2, 3 F beside M, 4 K row 1, 5 C row 2

?evening=hogmanay&dance=6 The Laird’s Frolic
figures: cross arch circle star reel corners
card: corners star arch reel corners circle; finish: MA IK FR DC
memories: 2 A place 7, 2 F opposite A, 4 M row 1, 4 F beside I

?evening=hogmanay&dance=7 The Crofter’s Fancy
figures: cast arch star reel corners petronella
card: reel petronella star cast corners arch; finish: KR DF IM CA
memories: 2 F place 0, 2 A opposite C, 4 D opposite K, 4 R place 0

?evening=hogmanay&dance=8 Auntie Jean’s Farewell
figures: arch circle star reel corners petronella
card: arch circle star reel corners circle; finish: DC FI RM KA
memories: 1 R place 1, 3 F place 2, 4 I opposite K, 4 D window

?evening=hogmanay&dance=9 The Postie’s Rant
figures: cross willow arch star corners poussette
card: willow poussette star corners arch corners; finish: AK RD IC MF
memories: 2 A beside K, 3 F opposite R, 4 D beside C, 5 K opposite F

?evening=hogmanay&dance=10 Granny Munro’s Delight
figures: cross cast arch reel corners poussette
card: reel corners cast poussette reel cross; finish: FA RM IC KD
memories: 2 I place 5, 2 K opposite D, 3 C place 2, 4 R place 5, 5 A row 0

?evening=hogmanay&dance=11 The Ferryman’s Muddle
figures: cross arch star corners poussette petronella
card: arch star poussette petronella star petronella; finish: FR AM IC KD
memories: 1 M beside R, 2 D place 6, 4 F place 3, 5 K beside D

?evening=hogmanay&dance=12 The Minister’s Return
figures: willow circle reel corners poussette petronella
card: petronella corners circle petronella reel corners; finish: FA IR KM CD
memories: 1 D opposite F, 3 K beside D, 4 C beside K, 5 M beside F