@
=equal#2f43f6ca ad2ee0d4 65536 10dd8010dd8010dd8010dd8010dd8000008000007100007b000072000001000001
=equal#5ee62218 4f4135ab 262144 10dd8010dd8010dd8010dd7800007800000100007f00007a000077
=equal#612818dc 9022b33e 262144 10dd8010dd8010dd8000008000000100007500006c
=equal#85556804 ac7ee4f1 1048576 10dd8010dd7e10dd7710dd7710dd7610dd7600007600000100000100007300006900007e00007e
=equal#a988ba8a 9022b33e 4096 10dd8010dd7e10dd7d00007d00000100007c00007e
=equal#ab35cdf7 4f4135ab 131072 10dd8010dd8010dd8010dd80000080000001000001000070000076
=equal#cfd83f1a 9022b33e 256 10dd8010dd7e10dd7e00007e00000100000100007e
=get_widths#00000000 00000000 8192 000080
=routine_is_boundary_of_row#d3adf804 5eeb9c6b 65536 174f80b5b680fcdf7a
@./src/bits
=cleared#21bbd3a7 1bcd6e33 16384 e0f380
=fill#355ed917 60354f21 524288 a7e3801b7482ce6880000179cb1080000101244e80cb1080000101cb108000017a244e801f3680000080
=last_set#3bc5cd76 a9d45c2f 1048576 7ee3801b7480868f8000017ccb107f000101244e7ffc47801f0880000076
=next_clear#4c2832fa 01464e7c 131072 f13a801b74845001844d0b80bb348395b879000080
=next_set#338432a4 01464e7c 1048576 f13a801b74805001804d0b80bb347995b877000080
@./src/body
=Body_add_outline#3460be9a ec8173e4 512 15798028da7d00007e61f67d1b74880001881b748aa95d891b748b1c60899a2288000185cb1087000101244e87cb1088000101cb1088000188244e7c4e8588238e851b74850001858e8e851b7485000183637d85e0408921b189bb348800007d
=Body_add_strip#a172805a 9d2fb111 131072 85868000007c0fe67f0001761b7479a526791b74790001798e8e791b74790001778a0579bb3477000176000080
=Body_end_band#adbf0e03 f71f4ba5 65536 1b7480f0808010dd800000011b7480f578803e8080a95d7f1b7481ee127f000176bb347f00017f10dd7f00017600017f0ad87f00017f585b01cb107f00017f585b0142c97f00017b1b748010df7f00007b
=Body_finish#cb5f13b7 f8ea1c00 2048 04ab80
=Body_is_alike#84cf53fb 43427b5b 65536 38228000006f0001801b74823e80803e80773e808000007b3e807771aa76bb347f00007300007f
=Body_new#202a70ed 00000000 4096 000080
=Strip_is_unbroken#3b20879e 8af4d7c1 4194304 fcdf80
=mark_cells#a2d05314 fad12b2a 32768 00018093a2831b748bea118bd0e38be0408bbb34820001801b7487358487000080
=of_piece#2601bda8 71bc3939 512 43af801b748d00018c1b748ef46c8c1b748c43af8cbb348c57e78c30fd80
@./src/box
=Bounds_common#d7604edd 7fa5167e 4194304 e8e680
=Bounds_framed#5c3279c9 4f99c18e 262144 2a3280
=Bounds_hull#336815a3 4a0b251c 524288 3e808000007c3e807f000001e8137f
=Bounds_is_empty#fbffe4b8 da9663bb 4194304 cb1080cb107fcdcb7f000080
=Bounds_meets#c0b0ac6c 926b9205 262144 6d6c80
=Bounds_shadow#2b32a97e ea0621ff 4194304 b2a980
=Bounds_shifted#251d421c 35a63c66 4194304 8e9680
@./src/canvas
=Canvas_draw#8f55cd4c c618b2c8 32768 10dd802a32660001801b748c9e658c6ac282585b7f000182bb348c000080
=Canvas_draw_first#35183454 3389f332 4 1b7480d46d800001801b748bcb888beadd8bbb348b2a3280
=Canvas_move_piece#2accbffd 84e10e6f 65536 9e6580056b76988c801b74829e6580eadd803b5880000180fca077000175e7c976fca08000017bfca07f000176e7c97fbb3480ddc6801b748a00028acb1083cb1083cb108344e782cb1081103081000181000183cb1079cb1079cb107944e777cb1077103077000177000179000179000183bb348a000080
=Canvas_new#3dff8fd6 82123bcd 4 96ff801b748ecb108ecb108e00018e000183c75e8ef2e780
=Canvas_printed#ca829956 826fa891 8192 f12980
=Canvas_redraw#e6d3479c 46900e21 16384 e212801b7480592f7b1b748a10dd8a0001882bbc86bb348abb347b0c1f8000007881eb801b74828f75821b748caf208cbb348c0001821b748fbf028e1b74992c30981b7499bb3498eddc8e54c882bb34810001801b748a9ecb8acb88869e65864272861b7487c109871b7491af2091bb34910001871b7492d8b5921b749c10dd9c4ab89c1b749cbb349c416d9254c887bb3484000286cb1080cb1080cb108044e77fcb1079103079000179000180cb107acb107acb107844e774cb107810307400017800017800017a000180fca08600007fbb348a00007b
=Canvas_set_caption#46d3e7c3 5436f065 8192 589680725d01587e80
@./src/cards
=Card_finish#a6c288c0 3080dec3 512 df9d801b7498278998000080
=flat_card#09da9e1c 8f95c1c4 128 43af801b748dea3e8d2a3280
=landings#066c27d0 0a07f02e 128 43af801b7482a27d801b748cf0808c1b748dcb108d1b748d00018d00018810dd8d4e748d00018800028d00018cbb348a00010100028c81eb8c1b7491501c911b7401186101cb10911b7491186191cb1091cb1091000191000101585b0110dd9144bf911b7401186101cb10911b7491186191cb1091cb1091000191000101585b0110dd91000191cb109368c5931b7401186101cb10931b7493186193cb1093cb1093000193000101585b0110dd9344bf931b7401186101cb10931b7493186193cb1093cb1093000193000101585b0110dd93000193cb1095515a95cb10951b74950001950001951b7495bb34931b7493bb349100000100000100019100000100000100018c2a3280
=layer_fronts#865b0506 4d246000 512 0001801b7482eddc80000080
=slices#e9c472fc fde9c3e9 4 0001801b748b174f8b585b80585b8b1b748d10df8b00018bbb348b2a3280
=turned_card#f3fb9b13 74c47e95 512 10dd8000017c00017f1b7492000292000292cdcb017d9792000292000292bb349200017f10dd8010dd7f00010100017f1b7492000292000292cdcb017d9792000292000292bb349200017f10dd7f00017fcba37f1b7492f57892988c891b7494d06194cb10941b749400019400018910dd94a3b89481eb94bb3494bb34922a327f2a327c
=turned_slices#f6d5a8da 3afd26cf 4 01db801b748b90418b0001801b748b10dd8b00028b674701cb1001121601bb3401000101585b8b1b748d2be98b00018b00018bbb348b585b801b748acb1089cdcb85000189000289000184bb3489f8b8802b1f80c07480f862801b7484bb3483dbd3801b74892273890001801b748bee008b1b748d22738b00018b1b748fcce38ebb348b0000802a32012a32012a3201
=worker#f6d5a8da b34d14e1 128 07ff80cb10800001801b74820214801b74840001831b748a53348a37768800018a0001831b748ab1538a37768900018a3b8883bb34800000802a32012a3201
@./src/change
=Planner_behind_curtain#96af41c2 2f089672 256 276880e89b8000018010dd01000101b69980000001000001
=Planner_in_full_view#ba8d9ee2 6d5089bc 2048 10dd800001800001760001801b748310dd83000180cb1081cb1081cb1081baff811b7401a0d001dbd301000181447983e89b830001831b7488000287000101bb3487000183000283000101825183000080abc38110dd811f698100028100017b00018110dd7510dd75000175000101000175bb348100006800000110dd79000079000001
=Planner_plan#621c5f16 36155294 2048 84d980000080abc379000079000001000001
@./src/clutches
=Clutches_engage#5d5cfe29 0d5e93a1 65536 10dd800000010001801b748410dd83253e82000181000283000101bb3483000180000280000001000080
=Clutches_new#608034cf 00000000 2048 000080
=Clutches_release#c1f1853c 00000000 65536 000080
@./src/collisions
=Offsets_add_poses#51f3c322 7f24672b 4096 585b8028da826eed80000080
=Offsets_mark#44695746 803beb5d 16384 c4f58034ca80000080
=Offsets_new#fdeec6eb a2edb888 4096 50c380
=Offsets_next_unmarked#7676c394 79b56c70 8192 690880
=along_one_axis#ae2d920b 7c5d8877 512 6308804e748030f780585b01c85f800000012e8c80
=between#f6e5cbf8 33f79a44 1024 a3b880a3b880a3b8804e747500018000028000028000028000027a0002792a320100027aa3b875abc37a00007a0000012a326c2a3280
=blocked_poses#6c0f19ae b4ff642a 4096 75c280c61b7f1b7481204d7f00007f00007d
=direction#cb6d8528 4f209637 16384 fe588000007e00007f
=mark_sideways#cdaceb2d c4b802bb 4096 4885800001751b74778ea275377601000175000175cb108000017d00017f1b748153347f37767f00017f00017f9a22800001011b74018ea201377601000101000101cb108000017f00017b1b747d53347b37767b00017b00017b0001801b74861b7486fe5886fe588657ca851b74891b74891b74881b74855f19853e8084585b84585b818218824ee3809c27819c27800001810001851b7488bb347fbb3488000188000184345086bb3484bb3484000186000080
=meetings#2ae8bcab 4be276a8 4096 3e808039c60139c680742380000001000280585b01585b80000080
=pose_by_pose#0fb64a0d a05a2196 128 3e808000017f1b748b21e48a00017b1b7484000284585b013f258443af8400017bc641842a3280
=strips_meet#444e256f a18f2f5a 4096 a726801b74803e80809a227f00017dcb107e000101244e7ecb107f000101cb107f00017f244e014e857f0cd87e1b747e00017e8e8e7e1b747e00017d637d7ec06d809a227d00017bcb107b000101244e7bcb107d000101cb107d00017d244e014e857d0cd8801b74800001808e8e801b748000017f637d80fc478000008054c801bb3401000001
=travel#f94daca8 2ed8337c 8192 a1db80
@./src/color_lines
=ColorLines_apply_rewrites#c118b8c6 131bc007 8192 1b74804ef580725d7d0001801b748b1b748b6ed188bb348b0001801b748b54c88b6ed18800018b0001801b748b84fa8b1b748b00018b000180739e8b1b748feddc8fbb348b000080000078
=ColorLines_find_rewrites#2a420365 ac27fb8f 8192 81eb801b7485000184a3b88c13918ca0248dbb348afd928c1b749692cb96d0e392e04096189b8c1b749692cb96d0e392e040962dc08cb2688700018cd3958c10dd8c00018b1b749592cb95d0e38fe0409500018b1b749592cb95d0e38fe040955fef8b34508b725d77c0fb8b1b7491a3bb911b749bbb349bb5f0911b749bbb349ba5e79101ef8bb7528212188bf0808b988c8b00018cbb3484000080
=ColorLines_set_caption#6a633777 381a3cd5 16384 93ee80000180585b01000080
=ColorLines_update#8bc16e41 e52da3b5 16384 10dd8000007e00017d1b74808d577fcb1088467b88bb3488bb347f30fd7d
@./src/covering
=Seen_least_left#69ffa3fe 11ccdfd6 2097152 55f58000000114e780
=Seen_new#3ff428c3 62aef67a 131072 30fd80
=best_notch#b04150e0 26601659 131072 abc380a1fe7f1b5f7c00017d00007f60747d1b74856d9785585b01f5c8851b5f82000184bb348510dd7d000101cb107d585b7500017d1b748400028300010110dd830001817d978210dd8300018210dd810001807d977f10dd8100017f10dd8000017d7d977e10dd8000017e00027dcdcb017d977d00017d000283000181000182bb348300017d10dd7d585b7d1b748510dd850001827d978410dd8500018410dd8200017f7d978110dd8200018110dd7f00017b7d977e10dd7f00017e00027bcdcb017d977b00017b0002853e8082585b82bb348500007d000001
=each_best_notch#39efe24a dcf60af0 16384 8eb4801b7488275c882c9287f67b8443af8510dd871b748737cd87000101f39187537e01863e01000187988c87cb108a9e6589000186988c8800018300028700018310dd87863e01cb10019e6501000101988c01000101000201000101000101000187000187000187bb3488000080
=improve#f1433a83 7c1f01fb 262144 000280585b0109788000017d7d977f10dd8000017f10dd7d0001737d977c10dd7d00017c10dd730001017d977310dd73000173000201cdcb017d970100010100028062b17e10dd7e00017d7d977c10dd7e00017c10dd7d00017c7d977910dd7d00017910dd7c0001017d977c10dd7c00017c000201cdcb017d970100010100027e00027c00017d00017c00017e000080
=nearest_to_hide_all#9a061387 ea21779d 131072 fb3780cb10821b7481cb1082cb108199c07b000181000282000282585b011ba28200007f0002811b5f7dbb348000018100007d
@./src/cue_sheet
=add_move#446a6983 9de8f89f 131072 0005804f497f00017d00017d00017f4f497b00017900017900017b1b7477000175000175000177702780f0807e9d4d80cb10771b747700017645d674cb1074d029718cd172090301bb34010001010001740001803e8080000177000080000001000001
=add_span#4dbd8600 211713d3 65536 234e801b7481bb347ef9a7801b748100017e000080
=write#3b49d1cb dc47709a 4 43af801b748dc6418d10dd80000101cb1080585b800001011b7401000201000101000201cdcb017d9701000201000101bb340100010110dd800001800001801b748dc3d68d0001801b7484bb34830001801b749210dd9272b592585b8b0001920001920001921b749c5a7b9b8a4b92abc38700018700010110dd87000187000001bb34920001801b749210dd92bb348bbb34929a288000018000010110dd80000080000001
@./src/figure
=Figure_drop_gaps#65274977 50ed35f6 512 0001801b74843e8084585b81bb3484000080
=Figure_new#a5799556 27f553ab 512 60d78000016d42437f42437c537a80585b771b7483c64183000077000001
=Figure_notches_around#e46477d5 7c273bae 131072 338e80
=Figure_notches_meeting#b222581f fb5ece29 65536 976480
=Figure_notches_within#25a9819a 63c77be3 262144 0002800000010001801b74831b748210dd81cb107fa1627f00007c10dd81db5b7fbb348100007f
=Figure_pose_count#8f073639 d5d559d4 4096 cefc80
=Placed_bounds#372096d2 4f99c18e 4194304 2a3280
@./src/hints
=Hints_ask_for_cover#b71627f5 4f99c18e 16384 2a3280
=Hints_each_useful#13d6dbbe 4cb5e24d 131072 0001801b7483988c81cb10829e657c000101988c7c000181000281000181bb34811b7487f0808600018010dd87a311861b748bee2f8aeebb88eebb8814d28a00027f0001011b747f9c277d77b47d1b748a0001887ee38acb108a33f88a1b74863c3b8601c77b00018600028643af7a121686988c840001840001861b7486abe486cb10889e6587000182988c86000185000286585b85abc3868d26851c1784abc3841b5f7c1b74841434840001840002842809840ff68329be8125c58400018400017b585b80abc385f0807c1b7484c5ef01000184000285f6de840ff68129be8325c58400018400017d585b8010dd8510dd7babc301000101585b01a84684eebb83eebb8214d28400028000017f1b747d9c277b77b47b1b748400017d7ee38412168410dd82000101f57882537e7b863e78000182988c82cb10869e6586000182988c8500017f00028300017f10dd83ffa97bcb107e9e657e00017b988c7c00017100027b00017100017b00018300018310dd85988c84cb10889e6587000182988c8700018300028400018300018410dd85ce8884cb10889e6588000180988c87000184000284000184000184000185000185585b7a00018500018630fd80
=MoveSet_clear#ce7176cc c9c9078a 262144 0001801b7486904186000080
@./src/machine
=Machine_do_meet#c49f935b d7bbe172 32768 cb8880cec38000028074787f585b7b0001801b74851216841b7484bb34821b7484f080829d4d84cb10801b748000018045d679cb1079d029748cd179090301bb34010001010001790001835f0c84bb34821b7484f080829d4d84cb106d1b746d00016d45d601cb1001d029018cd101090301bb3401000101000101000184a50a84909d7fcdd77a000184000284000001870584f4b18310dd84f4b184000184000080
=Machine_drive#9ae356ea 94e7b703 524288 10dd8019f880000176cb10801b747c00017b00017a00017c10dd7ff0807fee0077a7bc7f0005801b747fbb347d1b747ff0807d9d4d7fcb10771b747600017645d672cb1072d0296b8cd172090301bb340100010100017200017f75967f585b7b585b7a000080000001000079
=Machine_engage#6293eb67 5cee7c9f 65536 447980585b805c25010002803e80808e52803e80800000802a32012a32012a3201
=Machine_is_done#415c2215 ade53b62 2048 3e8080fcdf80000001
=Machine_is_safe_until#17844341 802b6904 131072 ba8a801b748410dd83988c821b74859f8c850f6284eebb83eebb8314d28400026a0001011b746a9c276877b4671b74840001827ee3841216840000011b747f1b748110dd8010dd803e807d000001bb3480bb3485174f8201c77a000182000282000001bb3483000080
=Machine_is_still#6f3ded8b 4f99c18e 2048 2a3280
=Machine_list_notches#dfe57af8 95ae9275 32768 1b7480725d660001801b748c10df8c0001801b748410dd8319f88300017acb10821b747a00017a00010100017a10dd82f08082ee007960de8210dd831b7482f080809d4d82cb10791b747900017945d673cb1073d0296e8cd172090301bb3401000101000173000182000182bb3483000080
=Machine_new#486f1d94 b6a5445b 2048 2b9c80
=Machine_next_event#397d1fdb 372d20fc 262144 1b748000018000017a0001801b748410dd8335c6837d9782000283000282eb2f8000017ecb107e1b747e00017e00010100017e10dd01f08001ee000160de0100017f103083bb3483000080
=Machine_next_start_or_stop#9a4918ba 99ec0de6 131072 1b748000018000017a10dd8081eb8000017a0001801b748410dd8335c6831b748210dd82000182103082bb3483000080
=Machine_run_to#1e4bfaae 8e4c990f 32768 00018012168510dd8000007c00017f1b7483c6418200007fabc384000184000001
=Machine_step#e2c06d23 095ae621 131072 0001801b7484c641831b748110dd81abc37e00017e000001cb108000007d00027fabc37f00017f81eb774ee37f00007f0001010001011b740110dd01abc301000101000001bb3401000001
=Machine_stretch#9d445c1b d5a9099a 262144 10dd8019f880000179cb10801b747c00017c00010100017c10dd7ff0807fee0077a7bc7f10dd80766c7fcb1077cb1077cb1077baff771b7401a0d001dbd301000177dea47f00007d000078
@./src/main
=print_stills#ec1d3b28 ee6f4182 2 10dd80d15a01bf6c0110dd800001010001801b748fbb348f00018043af801b748f3cae8fbb348f000001000080
@./src/moves
=Move_after_steps#4932864b 293120d3 524288 1b74801b5f7e9d4d80cb10791b747900017945d674cb1074d029718cd173090301bb3401000101000174000180e7b880
=Move_first_steps#9f304b90 569bb2d5 2097152 bcab80
=Move_is_on_track#8d7455b5 08533668 131072 a3b88010dd809dac809fea80000180000080000001
=Move_length#552aa43b 9ca9c934 16777216 1b74801b5f7e00017e000080
=Move_ticks#2df8875d 31b1c883 2097152 ad9d80
=is_standing#8dda9ca5 c3c00b0b 4194304 c67e80
=notch_of#d20702f0 fca69ad8 16777216 03df80
=routes#b0253b30 31106c13 2048 10dd80000101f39180537e01863e0100018010dd80ffa901000180000080
=standing#73015e11 12585808 16777216 7eba80
@./src/order
=Preferences_new#ec917ce8 d72f5615 128 0001801b748d56f08d10dd80000101cb1080585b800001791b7481000280000101000280cdcb017d9780000280000179bb348000017910dd8000018094b8801b748dbb348d1b74800aa3801b748c035a8c1216801b7480585b011b7480f08001d06880035a80035a8095b880000180000180035a80035a0195b801000101035a80035a0195b8010d16010001011b74809eb801035a0195b801000101035a01035a0195b801000101035a01035a0195b801000101035a01000101035a0195b8010d16010001011b7480dbd301000180bc93802a3280
=find#02d3d7fa d10ff58d 8192 0001801b748cdf398c537e81863e7b00018ca3b88c3e8089000188abc3840001840001891b748bc64189000072bb348c2a3280
=is_beyond_hiding#08801fd9 2b03cb40 2048 abe4801b74823e808221e4809daa80
=linked_pieces#16ea7083 e60ce37a 64 585b801b7487f0808700018010dd87988c871b748bbb348a3e8087988c871b7489bb34860001870001871b748cabc38b9e6586585b86bb348b0001872a3280
=settle#3d941811 f13109d1 32768 174f80275c78000061abc38000008080b46e00000100000100006e000001
@./src/palette
=Palette_new#3c612316 bc289a91 2 585b80cb108d514c8d00018800018d11818dbb348d585b801b7485c64184585b801b7489dc2a89000080
@./src/patch
=Patch_add#3e0ca5dd a4e3674d 262144 b572800001791b747d8ea27c37767600017c000179cb10800001800001011b74015334013776010001010001010001801b74846172831b748500018310dd8300018316ec011b7483bb3401794f831b7485e6ba839a2283000173cb108300017a244e82cb1083000101cb1083000180244e814e8583238e7d1b74760001728e8e7d1b747d00017d637d7d232683813c7e00017acb107d000101244e7dcb107e000101cb107e00017e244e644e857e1b74833e807dd7fd7d000101cb107d000101244e7dcb107d000101cb107d00017d244e015c147d74fc0128da01100b01000101cb1001000101244e01cb1001000101cb1001000101244e01c2d10100010100017d000183c6a78300017bcb1083000101244e83cb1083000101cb1083000183244e0187888334508510dd83000183f080011b7483f6f9831b748de0408dbb3483bb3483bb3483bb3483000080
=Patch_cell_count#e96d6224 4e9a6269 131072 bb34801b7482b7388000018000010110dd80000180f080011b5f801b748ace4b8a7c0e80000080
=Patch_count_behind#d98916a3 f51d3840 1048576 a3b880cdcb7e00017e000280222b7e00017892057e1b74806b387e00017d805b7e00017e00017e1b7480be697e1b74891d8e8910dd7e00017e00010110dd7e00017ef08001479d7ebb347e00017e00007eef697e000178ce647d00017a1b747c8ea27a37765700017a00017acb107d00017c00017b1b747e53347c37767b00017c00017b8d7d7d1b747f85707d1b7480bdd97fcb107f10dd7f00017ff0800100017f1b748144797f3e807f9a227e00017ccb107d000101244e7dcb107e000101cb107e00017e244e7a4e857e238e741b74740001748e8e741b7474000174637d74e0407f2d627f13e07f00017f00010110dd7f00017ff080016d457f1b7485b79d8525417f1b747fbb3401bb347fbb347d00017d00007e
=Patch_empty#0303932a 00000000 2048 000080
=Patch_hide_behind#1ebd4196 edac0f87 1048576 10dd80585b8000017a000280ef6980000076a3b880cdcb7a0001806d9780ef697a00010192057a1b747c6b387a00017a805b7a00017a00017a1b747c2c677a1b748593c985bb347abb347a00017a00007aef698000017ece647c0001701b74728ea270377601000170000170cb107c00017c0001731b74755334743776730001740001738d7d7c1b747e85707c1b747ebdd97dcb107d10dd7d00017df0800100017d1b747f44797d3e807d9a227d000174cb107c000101244e7ccb107d000101cb107d000179244e7b4e857d238e5b1b745b00015b8e8e5b1b745b000101637d5be0407d2d627d739e7d1b748334418300017d1b747dbb3401bb347dbb347c00017c000080
=Patch_is_empty#988829db 4f99c18e 1048576 2a3280
=Patch_is_partly_behind#882244d1 738c4209 262144 136280
=Patch_swept#3a5a6bb0 1adf4a9c 262144 000280585b01b8a68081eb80000280585b0110bd80000101ba8a8075c2802a32011294801b7401151701f423801b5f69000180a1fe801b5f67000180585b80000080
=Patch_tight_bounds#9055561d 406e0ea5 131072 bb34801b7482794f801b74825f4e801b7485a3b885000180bb348400010110dd800001801b74815cbb8100018000010110dd800001801b7488e04088654b80bb3480bb3480000080
=Patch_to_body#e5e52eef 209e2162 256 8bd5801b748dbb348d1b748f00018d1b7493d0039310dd8d00018df0800110dd8d00018d000101c6418d36bf8e2a3280
=cuts_for#8f3e60d0 dbd67fed 512 585b801b74820001801b7489a95d891b748bc64189bb3489bb34800001801b7485ad8484cb1084121601bb3401bb3484585b801b74831b74827d9780000180000282000101bb34822a3280
@./src/performance
=Performance_frame#8609a018 4f99c18e 32768 2a3280
=Performance_run_to#2752dfb0 265026c2 32768 d0788043af738b3080000180000179375a801b7484c641832a3280
=add_motor_caption#aa743218 ff85ad77 131072 10dd8019f87f000177cb107f1b747700017700010100017710dd7ff0807fee0076a7bc7f00057f000177585b7f00017700007f00000100007b
@./src/player
=play#e614cb6c d9344080 2 9718801b749ccd339c745e0165fe0110dd014ee301000101abc3010001010000012a3201000001abc39c00019ccb109ca1bd01000201cdcb017d97010002010002010001010001011b7401b74501000001bb349c000001000080
=print#d937ff37 226fa55c 32768 abc380000080000001
@./src/recall
=Recall_find#fba7d3e4 752cd6bc 8192 0002800001801b748800028800028600007cbb348800007f000078
=Recall_keep#b2d91b88 59657149 4096 0002800001791b748000017d000080
@./src/rig
=Rig_find_hiding#c2033453 e6e9c865 512 174f80988c791b7483904183412e791b748375c283000182bb34820001791b748310df83000079000080
=Rig_framed_sweep#aede6ea3 49d8b835 262144 dc0d80
=Rig_may_cover#80ddfc1c f81b6350 512 174f80a311791b7487bb34870001791b7487a3b887a3b88788f28700017b000287000183bb3487000079000080
=Rig_new#8a89bab1 5035ec10 8 837f802b1f80c07480585b801b748da3b88d1b748d000001bb348d585b801b748dc6418d7197802b1f80c074809fc3802b1f80c07480585b801b748d00028d585b8cbb348d0000802a32012a32012a32012a32012a32012a32012a32012a32012a3201
=Rig_piece_count#e61eac0f 00000000 8192 000080
=Rig_reach#60a60fbe cbb3154d 262144 cacd80
=Rig_sweep#5b883d86 3c3980c7 8192 ce7f80
=Rig_swept#561f5091 c16c9990 262144 1b748000017eccdb7ef0807e9d4d7ecb10011b740100010145d601cb1001d029018cd101090301bb340100010100010100017e00017e155180
=find_neighbors#d288ded9 08601360 8 0001801b748dbb348d1b74993e809900018dbb3499bb348d0001801b748dbb348d837f802b1f80c0748016ba801b748b22738b0001801b748df5788d2b0b8d000101bb348d0000802a32012a32012a3201
=worker#8a89bab1 3c3bc6c9 512 07ff80cb10800001801b748212e380585b7e585b7ebb34800000802a32012a3201
=worker#8a89bab1 45ae1fa6 1024 07ff80cb10800001801b7482bcc3800000802a32012a3201
=worker#d288ded9 2b9e016d 1024 07ff80cb10800001801b74824905800000802a32012a3201
@./src/schedule
=Draft_new#36561635 f6e11941 8192 0001801b748a31b489585b801b748a10dd896b1e88bb34890001801b748aeddc89000080
=Draft_timetable#ebd6a691 8d6f4fed 8192 0001801b748ae08e89abc380000101cb1080585b010001801b7484000283000101000283cdcb017d978300028300017fbb348300018010dd80000180000080
=Jobs_first_fit#e7015257 226fa55c 4096 abc380000080000001
=Jobs_fit#99b9e20f 85b8351b 8192 1b7480000001585b801b748c73898c0001801b748cf0808c00017f1b748c10dd897d978000018900028c00018b00018900018c1b748e00018da3b89239de920001890001921b5f921b74960a5d95000195000295000195bb3495000292000185bb348c1b748b00018800018b10dd8c96628b1b748cd732887641881b748a5dc988acb488bb348800018bcb108900006f1b7489f0808900017d10dd895369891b748a9e6586acb486eddc861bd48900017d10dd89bb348900018c00007d12167f00000100007f
=Jobs_new#1b8056b4 7ee66bba 8192 0001801b748a8d2689dbd3891e70830001891b748deddc8cbb3489585b801b7488ee5688585b801b748abb3489585b801b748a1b6d890001801b748829b1880001801b7488904188000080
=Timetable_cues_from#6a34c8dc 4d246000 256 0001801b748aeddc89000080
@./src/script
=Reader_add_row#244ff222 c6bae2c0 32768 10dd80e5c38000017354c880e76b8000007f10dd7c1b747c57ce7c00010100027c46ba7c34507c57ce7c00010100027cc6417cbb34010001011b747c2a320100007c2a3201
=Reader_begin_piece#2ce35815 c835c921 512 10dd802a3201abc380000280abc380e2150130fd80000001
=Reader_begin_scene#d1d335c9 30c9b139 2048 abc3801b7480f0808000016f1b7480725d6f000080000001
=Reader_begin_section#83fba19a 70762b0b 4096 abc380abc3802a3280000001000001
=Reader_check_printable#54fafec8 2d913377 4096 ee12802a3201000080
=Reader_end_section#15dfbb57 7359a892 4096 10dd802a320110dd80abc37bc06d7b42c90100007b42c90100007f
=Reader_give#38de0652 c92a6a01 4096 abc380e215012a3280
=Reader_motor#0b47ecf8 2ab8db30 128 585b801b7482000282000180bb348000010110dd8000018000010110dd800000802a3201
=Reader_notch#5259a62e 0f0618c6 65536 abc380c4a680000080000001abc368000068d90c01
=Reader_number#e50143cf 08ab9943 65536 abc380cb1080cb10800000801feb01
=Reader_read_line#ec521438 1a4868ed 131072 a9c8800001800002803e807d1b7401cb10012e1601253e0100027d00017d00017f10dd8082517d00007d000001abc37f585b6300017f00017f0001831b748410dd8310dd8210dd8210dd82253e82000283bb348110dd8300017f54c882bb347f1b748210dd8110dd8110dd8110dd81253e8100028100017bbb348100017fbb34808644805a6480bb34799def8010dd0110dd0110dd01253e01000280000180bb3401000179abc379bb347900016b00018210dd8310dd82825171000071000001bb3482abc37f00007f000001
=Reader_read_piece_line#9de2acd7 97fb1abe 2048 10dd8000027dabc37de8de7d8ef67d8ef67d00017d00000100000100000100000110dd7e00027eabc37cabc37c00017c00000100000110dd7d00027cabc379abc37900017900000100000110dd7b00027aabc374abc37400017400000100000110dd7b000279abc374e8de74000174000001000001cb107b00027aabc3770001771b747aabc37900017900010110dd79bb347900010100017710dd7716ec771b747b1b747a585b7a5c250100027a000179bb347a00017700000100000110dd7a00027716ec7710dd79000273678373abc3732a3201abc373da9e7377b47300000100000100000110dd78000278abc37816ec7800017900017a00017b00017b00017b00017d00017e0000800000012a3201
=Reader_read_scene_line#e4d7f6ca df8a190e 65536 10dd80000277abc374e8de7400017400000100000110dd80000276abc376e8de7600017600000100000110dd80000280abc3809e6580e215018d2680456b80000180000080000001e215012a3201
=Reader_read_setting#ef0bed8b a10d7537 128 10dd80000280abc379abc379abc379585b7900000100000100000110dd80000277abc377abc37700017700000100000110dd80000280678380a3b8802a3201abc380585b800001800000802a32010000012a3201
=Reader_read_words#bf95c401 5e162915 65536 10dd8010dd80000279abc372000172000001cb1080000280825176000176000001000480abc36d00016d000001abc374000174000001abc380000180000180000180000180000080000001000001
=Reader_set_travel#2d913f10 7271ea48 512 abc380901080000001
@./src/search
=Search_expand#25ccdc76 53b044cc 131072 7641801b7483c6418110dd800001771b747e00017d1b748147657f3e807f00017fbb347fbb347d0001770001801b7482174f81b29d7c000101f3917c537e74863e0100017c10dd7c863e7400017c00017cbb3481de15808d2680000101f39180537e7c863e7700018010dd80863e7c000180000180174f80abc378000175585b800001801b7486abc38600018524b486d58186c6d4833e808000018002ba82585b851b74861b7485bb34831b748510dd82bb347fa3b885174f854e74850002859e658400017df39184537e75863e71000184b8748410dd8400017df39184537e76863e71000184b87484f080840001850001851b7486bb34840001851b7488174f87784481000101f39181537e76863e6200018100028110dd013e8001585b01000101d78281b25b8100018110dd81c4307610dd013e8001585b01000101d7827667e576000101000176000181bb3481bb3487de1585c1bb85000101f39185537e80863e7b00018500028510dd823e807d585b81000182d78284b25b8500018510dd85fc748010dd013e8001585b01000101d7828067e580000101000180000185bb34850001851b74883f7e8710dd85bb017f0db685585b73f080853e8086cb10859c2785bb3486000280585b770001801b7483c64181000080
=Search_grow_slots#5f82bc2f b451f7d8 1024 4cb0801b748f20c18fd5818f02ba871d618f000080
=Search_is_same#0c3b2148 c474c637 131072 a95d801b748210dd8200017fbb348000017c10dd8000017f00017c10dd8060f27f7d26800001801b74848d2683bb3483000101000180000080000001
=Search_moves_to#4ff54081 2a40d8b8 32768 0001801b7484988c83dbd3801b7482227380000080
=Search_note_pairs#181b60b4 56ef4482 65536 f368801b748400028310dd830001807d978110dd8300018110dd800001807d970110dd8000010110dd800001807d970110dd80000101000280cdcb017d978000018000028300028200017f000182c64183c7c680
=Search_run#e209acfc ae644a83 32768 bffb80abc384174f840002842a32801b7484000070585b84000184000001
=exposed_count#0b7c502f 593bfe03 131072 cb8880000280585b0124db8030fd7c00017f1b747f3e807f00017fbb340100017810dd7f00017f00017810dd7f43af789f8c7f585b01194f7f
=secret_obstacles#5839c243 eb032db6 131072 50c98000007910dd803e808043af77eaeb80
@./src/show
=Show_act_at#8378aad3 84568c9e 256 0001801b74868ea286377684000186000080
=Show_is_sound#64277189 ff2bfed0 2048 4479800001801b748a54c889000101bb3489000180000280000001a1c6803e8080ce7f80000001000001
=Show_start#93cb012a 7b9faebe 2048 2b4780
=Show_ticks#2946eeb5 a31812f1 32768 901080
=advance#72f0bbcb afb26fb9 32768 8e3f80000080000001
=find_overlap#d81ca50b 64ba0bf6 2048 7068801b748cd5818c9f8c89bb348c00028000008000016f1b747c8d267c000001bb347c00006f
=notches_before#201eb2e7 6968cb44 8192 326980
=plan#5283a1c7 9b011dff 8 0001801b7491abc391000001bb34917c3280cb1080cb1080baff801b7401a0d001dbd3019e4a801b748dbb348d6f4e802b1f80c07480cb10802b1f80c07480585b801b748d10dd8d000101bb348d00018010dd800001801b74910001911b749aeddc9a416d912a32800000012a32012a32012a32012a32012a32012a3201
=plan_act#1e1041ea a7485847 2048 6b8a80b2a980000001
=worker#5283a1c7 ad5da3f4 512 f7fe80cb1080585b801b748412e384bb348400010100018010dd80000180cb10011b74014e14010001012a32010001010000802a32012a3201
=worker#562195be fc01859e 2048 2598801b74833e8081bb3481000001000080
@./src/stage
=Stage_allows#46239d3c eaec26ae 262144 988c801b7484ee2f83eebb81eebb8114d2830002740001011b74749c277177b4731b74830001817ee38312168300017abb348300018000028000007a174f8001c77800017f3a6080
=Stage_blocker#d9f32bd5 e235bf21 65536 988c801b7484cb6b83909d7fcdd77300018300028300010100018010dd80000101000180000080
=Stage_blocker_count#ad43addf 80f3fd36 524288 988c801b7484ee2f83eebb82eebb8014d28300027b0001011b747b9c277977b4791b748300017f7ee383121683bb347fbb3483000080
=Stage_hidden_steps#95007b4d 4672a7fe 16384 585b801b74833c3b8201c7820001010002827a9382000080
=Stage_in_view#28026199 193bc9e9 262144 3e80802a3272abe4801b74882c928810dd8510dd839f8c84585b0174e584bb3488000080
=Stage_is_blocked#25cc22f8 2f671a1d 65536 1a7080
=Stage_is_curtain_closed#e29c3e24 9c36ef9e 262144 3c8880
=Stage_is_set_as#bdc7f394 b4a98213 2048 0001801b748cc6418c000080
=Stage_make#f13bbccb 1fe7d368 2097152 ccdb80f0807e9d4d80cb10781b747700017645d675cb1075d029748cd173090301bb34010001010001750001802a3280
=Stage_new#f5fd7132 b4a98213 8192 0001801b748cc6418c000080
=Stage_notch#ef7d4305 3c3980c7 8192 ce7f80
=Stage_routes#3e48d7fa 06266db8 2048 155180
=Stage_stand#003d514f 61117911 4194304 54dc80
@./src/table
=Table_add_row#dca33b9e a4035ee2 16384 10dd8000007e00017e1b7481146a802ddc7e1b7481962e801b747ec06d7ecb107b00017b585b0100017b00017d00007e
=Table_clearance#20b46c72 ea489aef 262144 0002800c0c80e5737ee5737df6a480b1747f2b2b7ce1738000007f39fd7c585b791b74831b7483bb34811b7483f080819d4d83cb107d1b747d00017d45d679cb1079d029708cd179090301bb3401000101000179000183f0e483eebb81eebb8114d28300027f0001011b747f9c277e77b47b1b748300017c7ee383d15a83724b8000018044e780bb3483000079
=Table_is_alike#dc9cb9b1 e0254a1c 8192 10dd8010dd7f1b747e000101c7ea7e1b747e000101c7ea7e00007e00007e
=Table_room_ahead#c6698845 dd06e243 1048576 af2080000101c7ea80e81b80
=Table_room_behind#261c9117 a87b165d 1048576 9dbc80000101c7ea80177680
=Table_search_aside#bdef9703 adfe019b 131072 000180cb10879d4d871b74871b5f01000187a84687eebb85eebb8514d2870002860001011b74869c278477b4841b748400017a7ee3841216871b7487bb3487000080000075
=Table_shifting#0ef34d57 21f1c1e7 1024 585b801b7482dba9808b3080000101c7ea8046c080
=Table_transposed#3cda8a09 db79454e 128 000180cb108bcb108b1b748b00018b0001803e808bc9e28acb108b1b748b000182c7ea8a76a18b1b748a00018a8e8e8b1b748a000188d84f8b000182c7ea8a76a18b1b74890001898e8e8b1b748a000188bac08ba3b891b8dd9070f68bbb348500018a1b748bbb348b43af801b748f00018f1b749010dd90b4ce8ec6418f000080
@./src/theater
=Layer_width#6e478468 e6f0ec4d 512 10dd800001010001801b748c00028c00028ccdcb017d978c00028c00028cbb348c00018010dd80000080000001
=Piece_add_notch_name#6a44a73b e1cc6e17 262144 0001801b748010dd76000075bb34732a3280
=Piece_height#1543ede5 744f5cfe 1024 0001801b7482bb348010dd80000172cb1080585b010001801b7482000280000101000280cdcb017d9780000280000101bb348000018010dd80000180000080
=Piece_notch_count#d1fdf2f8 f84336e8 1048576 00058000005f10dd800001800001781b74801b5f7d00017fb2a980000077000001
=Piece_thickness#3163924a 4d246000 128 0001801b7482eddc80000080
=Piece_width#4443c864 c26ce919 128 0001801b7482c6418010dd80000101cb1080585b010001801b7482000280000101000280cdcb017d9780000280000101bb348000018010dd80000180000080
@./src/tidy
=join_ends#679517ac 4592dcfa 16384 5dbd80f0807e9d4d80cb107b1b747b00017b45d672cb1072d029728cd16b090301bb3401000101000172000180585b801b748a988c8a1b748d10dd8cee2f82eebb80eebb7f14d28200027e00017d1b74799c277977b46c1b748100017c7ee3819fea8200018c00028c000180bb348c00018a00028a174f8a01c77f00018900018a00028abb3480c6418a82518010dd7c2a326c00007c00017fcb108510dd7b000101f3917b537e77863e7300017b10dd7bdbfa7b3e807b00017b10dd7b2e9d777758663e806600010100017700017b00017b10dd8510dd85988c851b748810dd88ee2f7feebb7deebb7c14d27f0002780001011b74789c277877b4011b747f00017b7ee37f9fea7f00018700028800017ebb3487000185000285174f8501c7780001850001850002852a327fc64185
=joined#f15f16f6 71b8dc8c 8192 0001800001811b748bbb348b1b749710dd97000183bb349700018b10dd8bcaa28391897f9dac7fcdcb7f00000100017fc6418b00018b10dd81000080
=undo#3f35984e 221c0a40 32768 0001801b748977b489000080
@./src/turning
=Turn_is_over#0816feb7 81d21099 8192 1f1a801b7401186101cb10801b7480186180cb1080cb1080000180000101585b0110dd80867c801b7401186101cb10801b7480186180cb1080cb1080000180000101585b0110dd80e8aa801b74854686841b7401186101cb10841b7484186184cb1084cb1084000184000101585b0110dd84867c841b7401186101cb10841b7484186184cb1084cb1084000184000101585b0110dd84e8aa841b74877660861b7401186101cb10861b7486186186cb1086cb1086000186000101585b0110dd8644bf861b7401186101cb10861b7486186186cb1086cb1086000186000101585b0110dd86000186cb108768c5871b7401186101cb10871b7487186187cb1087cb1087000187000101585b0110dd8744bf871b7401186101cb10871b7487186187cb1087cb1087000187000101585b0110dd87000187cb1087515a8710dd8710dd820001750001871b7487bb34841b7487bb3481000001000001bb3486000001000001bb3484000001000001000080000001000001
=Turntable_runs_under#5d8b7a78 d0eebc01 2048 cdcb801b7486ca4f861b7401186101cb10861b7486186186cb1086cb1086000186000101585b0110dd86594e861b7401186101cb10861b7486186186cb1086cb1086000186000101585b0110dd86000186cb108f3e5d8f00018900018e1b748f00018600018f02138f00018900018e1b748f00018600018f34508f00018f00010144bf8f1b7401186101cb108f1b748f18618fcb108fcb108f00018f000101585b0110dd8fbe1e8f00018f00010144bf8f1b7401186101cb108f1b748f18618fcb108fcb108f00018f000101585b0110dd8ff0e88f00018900018f1b748f00018600018f02138f00018900018f1b748f00018600018f34508f00018f00017844bf8f1b7401186101cb108f1b748f18618fcb108fcb108f00018f000101585b0110dd8fbe1e8f00018f00017844bf8f1b7401186101cb108f1b748f18618fcb108fcb108f00018f000101585b0110dd8f1b748f8df88f6e698fcb108fcb108fca778f00018900018f00018f1b748f3e8083d44577cb1077cb1077ca7777000101000177bb34831b748f3e80801be577cb1077cb1077ca7777000101000177bb34801b748fbb348f000001000001000001000001bb3486000001000001000080
=Turntable_samples#896ae452 5de41866 2048 ef69802a327e834b7e1b7401186101cb107e1b747e18617ecb107ecb107e00017e000101585b0110dd7e99007e1b7486eb8a8600007e000001
=Turntable_sized#c286ab80 6ab36000 128 0477801b7401186101cb10801b7480186180cb1080cb1080000180000101585b0110dd801749801b7401186101cb10801b7480186180cb1080cb1080000180000101585b0110dd803140801b7401186101cb10801b7480186180cb1080cb1080000180000101585b0110dd8026c680000001000001000001
=Turntable_stack#5717431e 7a2c6903 2048 bfe8801b7482a95d811b74860001861b7489533488377684000188cb10861b7486a3b8863e80869a228600017bcb1086000182244e85cb1086000101cb1086000185244e824e8586238e011b74010001018e8e011b7401000101637d01035a86988c841b748b109e8bbb34860001811b748c267a8cc641812a3280
=Turntable_turn#dba35a8c 62aef67a 16384 30fd80
=angle#d29240b8 cd382e6f 4096 dce680
=inverse#8637f13c 4d378190 32768 10dd8000006f99fa80
=worker#a765453e bec48a96 2048 07ff80cb10800001801b74829cdf801b7483c64181c641800000802a32012a3201
@./src/view
=Artwork_new#2e0547ca 815ef58b 4 0001801b749027899010dd8067457f2a3280
=View_draw#faae2794 5367cfcd 32768 abc38010dd7f30fd7f0000012a327d
=View_printed#fb9d5806 d289a101 32768 10dd8000007f2a327d
@./src/waits
=needed_covers#652dbe80 c4cbc79f 8192 585b801b7481988c811b748a2c928a0001861b748e10dd8e000186bb348e000181a3b8869f8c82585b0118df8275c282000080bb3489bb347f000001
=of#a7f53d05 14748ba0 8192 95b8801b748ad07889585b81988c891b748d988c8dcb108eabc38b00018700018bbb348d0001891b748e10dd8e585b81a3b88e1b748e000182bb348ebb348e0002893e8082585b811b7485d07883585b80bb3483000181c64189000080
=until_stopped#cbacd1fb 6eb9bcd5 16384 6b1e80
@random/random
=Rng_below#d159bb61 62adea8f 8192 50e180cb108097ab011b7401cb1001567901ae92013f5280
=Rng_float#71634827 d217d169 8192 88b580
=Rng_next#03f6e91c d55b39b0 16384 04ae80
=Rng_shuffle#39fc3e7a f5facf2f 128 0001801b748d51008d000080
@std/cli
=In_add_steps#15fedfc6 5f6184b0 8 0001801b74891b7489585b895c2501000289000487000186abc3840002841b7482f08082000101000182000184000001abc380000280000101000180000187000001000001bb3489000080
=Row_entry#54037e07 b00bc958 256 3e80802a327e585b7e1b7480bb347e3e807e00017e00010100027e585b7e00007e
=Row_is_command#a2762d28 543a6c60 256 10dd80253e7f000080
=options_in_scope#9c18a0be 28a775e9 32 0001801b74823e8082585b8100017f000282000180bb348100010110dd800001800001010001801b7486c641862a3280
@std/cli_syntax
=scope_of#5d7ef603 deac5313 32 000180cb108310dd83cb10811b748110dd810001810002830001811b748710dd870002850001821b7484bb348210dd82000101000182bb34871b7483bb3481000080
@std/hint
=cold_path#9b73da66 00000000 16384 000080
=no_inline#bdc64ade 00000000 262144 000080
@std/io
=Printer_add_when_full#ee891a5f f6e1ac33 32768 abc3806a9080abc380000180000001000080000001
=Printer_flush#1e789cd6 587dfd9a 131072 abc38010dd0100010110dd8010dd8030fd01000080
=Reader_each_line#8fd762ed 312108df 8 000180abc39c00019c00018900019c10dd9ccb10891be589f08001abc38900018900010110dd891b7489abc388000188000101bb3488000180000101ba6a9c000180303e9c000201b63a01585b01585b0100029ca83b9c00019c10dd9c10dd9cabc39cabc380000101000180000180abc39c000101abc39c00019c00017900019cabc39c10dd9cabc39c00019c00010100019c00019c43af0110dd9cbb349c04ab012a328004ab01
=Reader_fill_slow#3e10b114 c6f3799b 128 00028042c97154c880bb348010dd801b747a0001010001801b7482abc38010dd80bb3480000001000080
=Reader_position#c9986f33 c2258c71 131072 97f880
=Reader_read_chunk#5af0557d c4786cd3 128 abc38030fd01000280cb1080000001ae92801b7480abc380f62f80a8ff80fcdf8082510110dd01bb340110dd0100010100010130fd0130fd01
=next#6daa90de 8043b997 128 10dd8010dd807b81801030801b74780001789a5580cb1080cec48000018000010100010100010100010100000100010110dd808611800001803e800100010100010110dd0110dd013e800100010110dd01000101000101000101000101cb1001cb1001cec40100010100010100010100010100010100000100010110dd0100010100010110dd800000800000019fbd01000001000001000001000001000001000001000001
=with_stdout#0f9ca7f4 56735fc4 32768 93a280abc380000180000101c6410110dd8000018000010110dd8000018000010110dd80abc380000080000001000001
@std/parallel
=zeros#221f7910 b4a98213 8 0001801b748dc6418d000080
=zeros#27a3e0e5 b4a98213 32 0001801b748cc6418c000080
=zeros#36e59aa0 b4a98213 8 0001801b748dc6418d000080
=zeros#de657585 b4a98213 8 0001801b748dc6418d000080
@std/prelude
=Bytes_find#318fd9d7 304e1fde 262144 1b74801b747d10dd68000166ee00667fbb7d00017d1b748510dd8538b963e04085cad97d00017da8bc6371fc63ae926300017dbb34821b748a10dd8a38b97fe0408a5f7b8231057ef57880000177bc7f8070277700017700016d000080
=Bytes_find_by_lanes#c5cb509b 203b18ad 16 10dd80000001c78a8000000110dd80909d80abc30110dd01cb10011b740110dd013116016a690100010110dd016a6901000101000201000001000001bfb480bb3401cb1080585b7cef2a7f5da07d1b748492fc8338b901e04083f0807d1b748492fc8338b901e0408362bd7d1b748492fc8338b901e04083f0807d1b748492fc8338b901e04083b7157dcb107d0001781b747d92fc7c38b901e0407cf080781b747d92fc7c38b901e0407c62bd7800017c00017fa83b80a3b882fa758034508010dd8031167c6a697c00017f10dd016a6901000101000280cb107ccb100100010100020110dd7c00017c9a627f00017f10dd8000017c10dd7f00017fabc301000101000101000080
=Bytes_find_in#3f42f744 dd8dc734 8192 1b74801b748010dd7e00016fee007e7fbb7e0001801b7488b75d88000188000101cfde8838b983e04088cad980000171a8bc8071fc01ae9280000180bb34011b7401b75d01000101000101cfde0138b901e040015f7b01310501f57801000101bc7f01702701000101000101000080
=Bytes_find_last#6553af4b 5760d688 32 1b74801b748010dd01000101ee000154c0800001801b748810dd8838b901e04088cad980000180190f01f0800171fc01cb100100010100010110dd8010dd01000001000001000080f08001bb34011b740110dd0138b901e040015f7b0156e60100000100000110dd010000011b7401725d01c42101000101
=Bytes_int_by_words#b349f68d 1361bb06 512 303e80cb100186c80100010161ab0110dd011b7401503f0100010161ab0110dd0100010100010110dd0181c201000101000101503f0100010161ab0110dd0100010100010110dd010b600100010100010110dd01000101000001cb1080cb107e00027ee6817e00010161ab7e10dd7e00017e000001cb107e33ef7e1b747e1b747e00010159407e10dd7ec93b7e000180cb1080909d80c93b8000010110dd8000018000010110dd80e76b80000080000001000001000001
=Bytes_is_utf#36479d57 28170a05 131072 abc3800000802a3201
=Bytes_parse_any_digits#a853157b 0b24ce05 64 10dd800000010001801b74867c1385c93b841b748527898382188500018500010110dd851b7485bc938575a10100000132d801bb3485000001000080
=Bytes_quick_int#93b3fae6 a5684235 131072 10dd801b7480000068cb108033ef801b74801b748000016e59408010dd803f52802a3270
=Bytes_span#d5b3fbc9 3cd1e861 8192 1b74801b747610dd64000101ee00647fbb760001761b747fb75d7e00017e000101cfde7e38b901e0407ecad976000176a8bc0171fc01ae9201000176bb34841b748cb75d8c00018c000101cfde8c38b901e0408c5f7b84310501f57884000180bc7f8370277900010100017910dd8000010100018010dd80662b800000802a3201
=Bytes_strip_suffix#ee20b2ae 553a35ed 262144 cb1080f0808000028042c97e00007e
=Bytes_utf#caf78742 65965512 131072 3e8080000080000001
=Chars_all#e0ffdfbb 0628ae9c 4096 000180abc384cb1084cb1084cb1084cb100110dd8410dd8410dd84cb1084cb1001cb1084cb1001cb1084cdcb010001840001840001848e5284000001000080
=F64_cos#d6c9c0b3 fa6cbc72 16384 000280a9e48000028000017a000280a9e48000028072ef01565001852001746480d94080a2e87e5b577e035a8000017e51e57e000080
=F64_hypot#afaec856 fa103f4b 128 9ec0801b74801b748000018028da805a9b80546680000001000080
=F64_sin#1d267d0f fa6cbc72 16384 000280a9e48000028000017a000280a9e48000028072ef01565001852001746480d94080a2e87e5b577e035a8000017e51e57e000080
=Heap_clear#acaaf882 00000000 32768 000080
=Heap_pop_value#a339ef8a 816a1d2e 131072 1b7480f0808000010110dd8010dd8000007c00017ff4b383b931830001711b748310dd817d9777000181000183278983f4b37fbc937c00017f1b74805fdb800001701b748010dd7f7d977100017f00018000028000017c00007f000001
=Heap_push_value#0f27a528 4ee05454 524288 f080801b74835fdb820001721b748210dd7f7d977200017f000182000282000181000080
=Heap_push_value#c885e718 4ee05454 32768 f080801b74805fdb010001011b740110dd017d9701000101000101000201000101000080
=Int_ilog#9ca84a9e b5b46cba 65536 9fb080
=Int_with_commas#a9b94783 62aef67a 2048 30fd80
=Int_with_noun#f0aa4567 3cc6868c 2048 10dd8004ba0110dd80e21501e21580
=List_filled_with_copies#76615e60 320fb825 8 0001801b7491bb3491000080
=List_followed_by#50c4b6f5 00000000 2048 000080
=List_shrink_to_fit#2c2cea0f 00000000 2048 000080
=List_shrink_to_fit#b4b08d3b 00000000 2048 000080
=List_shrink_to_fit#c60b85db 00000000 2048 000080
=Map_clear#74f88bae 5c146f1a 32768 1b74801b746e64526e00016e00028000006e000080
=Map_clear#e0e884d8 5c146f1a 4096 1b74801b746e64526e00016e00028000006e000080
=Map_find#014faa82 eb2b450b 256 1b74800001011b740110dd01000101bb340100010100000178a58010dd80585b8043af01000180abc301585b0143af0178a501abc30100010100010100000124e780cad97bc93b7b000101a3b88000017000017f00048000007b00007f825170000101000170000070000001
=Map_find#2c70ec93 eb2b450b 16384 1b74800001801b748110dd8100017fbb347f00017900008078a57a10dd7a585b7a43af0100017aabc301585b0143af0178a501abc30100010100010100000124e77acad97ac93b7a000101a3b87500010100017500047a00007a000075825101000101000101000001000001
=Map_find#45acec47 8c3a0502 8192 1b74800001801b748100027e000178bb347e00018000008078a57210dd72585b7243af01000172abc301585b0143af0178a501abc30100010100010100000124e772d2606bc93b6b000101a3b87200010100017200047200006b000072825101000101000101000001000001
=Map_find#547bcaad d5a099e4 131072 1b748000016f1b74743e8073000101bb347300016f00006f78a58010dd80585b8043af01000180abc301585b0143af0178a501abc30100010100010100000124e780599b7fc93b7f000101a3b87d00016f00017d00048000007f00007d82516f00016100016f00006f000001
=Map_find#966b9e02 d5a099e4 256 1b748000017c1b747f3e807f00017bbb347e00017900007c78a57f10dd7f585b7f43af0100017fabc301585b0143af0178a501abc30100010100010100000124e77f599b7fc93b7f000101a3b87a00010100017a00047f00007f00007a825101000101000101000001000001
=Map_find#d7c2cc5b 8c3a0502 65536 1b748000016d1b7471000270000168bb347000016c00006d78a58010dd80585b8043af01000180abc301585b0143af0178a501abc30100010100010100000124e780d26080c93b80000101a3b872000162000172000480000080000072825162000101000162000062000001
=Map_find_room_by_probing#45941139 83fbf4f0 1024 0f7880585b7e78a580585b8043af014a6d8078a57846ba78000078abc380abc301585b0143af01585b010004800000010000802a3201000001
=Map_keys#db9e863a 320fb825 512 0001801b7484bb3483000080
=Map_probe#8d54a152 ecea4d65 1024 43af801b7480aad68078a5800001011030801b7480000080000001599b6f3f526f3f7e01000001
=Map_put#019df4fe abdf936e 65536 cb10802a32011b74800001721b74773e8076000101bb347600017210dd720001011b747200017278a58010dd80585b8043af0124e780599b01c93b01000101a3b88000017200018010dd8000010110dd801b7480000201c45380645201000280000180a38f740001010001740005800001018cf58000bd74000180000080000001000001
=Map_put#57d998c7 abdf936e 32 cb10802a32011b748000017e1b74823e8082000101bb348200017e10dd7e0001011b747e00017d78a57e10dd7e585b7e43af0124e77e599b01c93b01000101a3b87e00010100017e10dd7e00010110dd7e1b747e000201c4537e64520100027e00017ea38f780001010001780005800001018cf57e00bd78000180000080000001000001
=Map_put#61e8ca56 abdf936e 64 cb10802a32011b748000017f1b74813e807f000101bb347f00017f10dd7f0001011b747f00017f78a57c10dd7c585b7c43af0124e77c599b01c93b01000101a3b87c00010100017c10dd7c00010110dd7c1b747c000201c4537c64520100027c00017ca38f750001010001750005800001018cf57c00bd75000180000080000001000001
=Map_put#7bbe3691 cbac47ef 4096 cb10802a32011b748000017e1b748110dd7f000173bb347f00017e10dd7e0001731b747e00017d78a57e10dd7e585b7e43af0124e77ecad97dc93b7d000101a3b87a00010100017a10dd7e00017d10dd7a1b747a000201c4537a64520100027a00017aa38f7500010100017500058000017e8cf57a00bd7500017e000080000001000001
=Map_put#f6a83158 ab9f33e2 4096 cb10802a32011b74800001801b748100027e000101bb347e00018010dd800001011b748000018078a57210dd72585b7243af0124e772d26001c93b01000101a3b87200010100017210dd7200010110dd721b7472000201c45372645201000272000172a38f6d00010100016d0005800001018cf57200bd6d000180000080000001000001
=Map_set#5006a091 ab9f33e2 512 cb10802a32011b748000017a1b747f00027e000101bb347e00017a10dd7a0001011b747a00017a78a58010dd80585b8043af0124e780d26001c93b01000101a3b88000017000018010dd8000010110dd801b7480000201c4538064520100028000017fa38f770001010001770005800001018cf57f00bd77000180000080000001000001
=Map_set#8eeed642 cbac47ef 64 cb10802a32011b748000017f1b748410dd83000101bb348300017f10dd7f0001011b747f00017f78a57c10dd7c585b7c43af0124e77ccad901c93b01000101a3b87c00017400017b10dd7c00010110dd7c1b747b000201c4537b64520100027b00017ba38f7a00010100017a0005800001018cf57b00bd7a000180000080000001000001
=Set_add#24a23de4 28170a05 131072 abc38000007f2a327d
=Set_add#94902922 28170a05 16384 abc3800000802a3279
=Set_add#a946ac48 28170a05 4096 abc3800000012a3280
=Set_clear#2d246c0e 4f99c18e 32768 2a3280
=Set_clear#90ecee49 4f99c18e 4096 2a3280
=Set_extend#8592823e b4a98213 8192 0001801b7483c64182000080
=Set_of#edff9de6 da261cfa 64 43af801b748a3e808a10dd85c8c480bb348a000080
=Set_put#080277aa 738c4209 65536 136280
=Set_put#413eab12 738c4209 4096 136280
=Set_put#a30a9257 738c4209 4096 136280
=Slice_all#5d2af829 38b55e9b 512 0001801b748010dd80bb3401000080000001
=Slice_all#8264dc04 3cf6e3e1 2048 0001801b74891b7489bb3489000001000080
=Slice_all#970db45a 5d486a3b 512 0001801b74803e8080bb3401000080000001
=Slice_all#a1360b28 38b55e9b 2048 0001801b748410dd83bb3483000001000080
=Slice_all#cfe04f17 5d486a3b 2048 0001801b74803e8080bb346a00008000006a
=Slice_all#f59f819a 38b55e9b 1048576 0001801b748410dd84bb3484000080000079
=Slice_any#96a62722 bbc53896 128 0001801b748210dd8100007ebb348000007e
=Slice_any#f2cbdbe9 bbc53896 65536 0001801b748210dd82000080bb348000006c
=Slice_are_runs_mixed#0491c40e 9e58d13d 512 ec0e801b74801b740100007866418010dd807d970100018000028076510110dd017d97010001013a6001000080
=Slice_are_runs_mixed#112f1867 c84d4c06 4096 ec0e801b74801b7401000077664180cda880000078
=Slice_are_runs_mixed#68b8f869 9e58d13d 8192 ec0e801b74801b740100007066418010dd7c7d977a00017c00028076517f10dd7e7d977a00017e3a607f00007c
=Slice_are_runs_mixed#f2152c1c cd44e61e 512 ec0e801b74801b7401000076a04380cdcb017d9780000280e44301cdcb017d97013a6001000080
=Slice_best_simd#68bc7915 89691481 128 43af8054c8831b748c6d978ccdcb017d978c00028cbb348900018abb348cbb3482f080801b748a00028acdcb017d978a00028a000185000189bb348a1b74886d9788cdcb017d9788000288bb3482000188bb34881b74866d9786cdcb017d9786000286bb3476000186bb34861b7486000286cdcb017d9786000286000180bb3486000080
=Slice_best_simd#6c50560a 1c57b236 4096 43af8054c8841b748d46ba8d00018a7d978b10dd8d00018b10dd8a00018a7d978410dd8a00018410dd8a0001817d978a10dd8a00018a000281cdcb017d978100018100028dbb348c000189bb348dbb3483f080801b748a10dd8a0001887d978810dd8a00018810dd880001887d978310dd8800018310dd880001777d978810dd88000188000277cdcb017d977700017700028a000185000189bb348a1b748846ba880001887d977f10dd8800017f10dd880001887d977e10dd8800017e10dd8800017f7d978810dd8800018800027fcdcb017d977f00017f000288bb3486000186bb34881b748646ba860001867d977b10dd8600017b10dd860001867d977c10dd8600017c10dd8600017f7d978510dd8600018500027fcdcb017d977f00017f000286bb3484000184bb34861b748610dd860001867d978010dd8600018010dd860001857d977d10dd8600017d10dd8500017d7d978510dd8500018500027dcdcb017d977d00017d000286000184000184bb3486000080
=Slice_bucket_for#125cdf75 10e39cfc 2048 c641801b7485ba728410dd827d977e000182f0c584000080
=Slice_copy_each_from#614c27b5 47e387cb 4096 585b801b748ebb348e000080
=Slice_copy_each_from#87a72b8c 47e387cb 1024 585b801b748ebb348e000080
=Slice_copy_each_from#8ed39dcb 47e387cb 256 585b801b748bbb348b000080
=Slice_copy_each_from#ee2d320d 47e387cb 4096 585b801b7489bb3489000080
=Slice_find_buckets#0ea55cc7 6d473e85 2 585b8093a2913f7e911b7495ba729410dd937d97910001931f889410dd937d97920001931f889410dd937d97910001931f889410dd927d9791000192f0c5943130910001801b7480403001000080
=Slice_flatten#9f0c6171 320fb825 8 0001801b748dbb348d000080
=Slice_group_by_bucket#7087942b a3d4db4f 2 f10c801b7495cb10951b74950001957462950001801b748701ce870001801b7495cb10951b7495000195df6f951b749500019583b8952a3280
=Slice_insertion_sort_by_shifts#424ae9de d915745f 32 585b801b7483f578820001817d977d10dd8200017d10dd810001817d970110dd81000101000281cdcb017d9781000181000282f0807f1b7483f578830001817d978010dd8300018010dd810001817d970110dd81000101000281cdcb017d9781000181000283f0808200017fbb3482000080
=Slice_insertion_sort_by_shifts#6d5baf69 19868dba 8192 585b801b748854c88810dd867d9785000186000288f080861b748a54c88a10dd877d978700018700028af0808a000186bb3488000080
=Slice_insertion_sort_by_shifts#6e4808a9 be89c006 512 585b801b7488c61687cdcb017d9787000287f080811b7486c61686cdcb017d9786000286f08086000181bb3487000080
=Slice_insertion_sort_by_shifts#729624b0 ea7506b5 8192 585b801b748854c888f080871b748c54c88cf0808b000187bb3488000080
=Slice_insertion_sort_by_shifts#99d21102 ea7506b5 8192 585b801b748354c882f080761b747854c876f08076000176bb3482000080
=Slice_insertion_sort_by_shifts#ee00a148 19868dba 8192 585b801b748854c88810dd887d9782000188000288f0807c1b747c54c87c10dd7c7d977600017c00027cf0807200017cbb3488000080
=Slice_is_sorted_by#db074cd8 10765772 2048 0001801b7489e76b89cdcb897d9701000289bb3489000001000080
=Slice_join_strs#0d181f9d aff00d68 2048 0001801b7482cdd2800001801b74821b748010dd701b7470000170000101000170bb3480000080
=Slice_leading_run#0e47a56c 8e77e8b8 2048 1216800000010001801b748554c88510dd857d9784000185a3b885000180bb34850001731b748000007f00017b1b747b54c87b10dd7b7d977a00017ba3b87b00017bbb347500010100007b
=Slice_leading_run#7af1b304 d2188523 256 1216800000010001801b7487c61687cdcb017d9787a3b887000180bb34860001781b74800000800001771b7477c61677cdcb017d9777a3b877000177bb3401000101000077
=Slice_leading_run#b70c1211 64fd1246 32 1216800000010001801b7489116d8900017ebb348900017e1b74800000800001751b7475116d75000175bb3401000101000075
=Slice_leading_run#bc447827 8e77e8b8 2048 12168000006b0001801b748a54c88910dd897d9782000189a3b88900017ebb348900017e1b74800000800001791b747954c87910dd797d9778000179a3b879000179bb3473000101000079
=Slice_leading_run#ca39b84c 64fd1246 64 1216800000010001801b748a116d8a000180bb348a0001011b74800000800001011b7401116d01000101bb3401000101000001
=Slice_leading_run#d99c0e13 4201cd91 128 1216800000010001801b7486f8fd86cdcb017d97860002865ac886cdcb867d97010002860001865ac880cdcb807d9701000180a3b886000180bb34860001011b748000008000017a1b747af8fd7acdcb017d977a00027a5ac87acdcb7a7d970100027a00017a5ac801cdcb017d9701000101a3b87a00017abb340100010100007a
=Slice_leading_run#daf94504 64fd1246 2048 1216800000010001801b7482116d82000180bb34800001011b748000007f00017d1b747e116d7e00017dbb347b00010100007d
=Slice_merge#05eddec7 8cdac8a3 8192 585b80000281ecbf7e1c097c1b7487ba498710dd877d97860001878bbf8710dd877d9786000187bc1c8754c87c54c87c30fd01c5ef801b748c00018b1b748d1b748c10dd8b7d978a00018b00028c3f7e8b3f7e8b171680585b7d000080
=Slice_merge#0e621ab4 8cdac8a3 512 585b80000280ecbf7a1c09781b747dba497d10dd7d7d977500017d8bbf7d10dd7d7d977600017dbc1c7d54c87854c87830fd01c5ef801b748c00018c1b748f1b748d10dd8d7d977f00018d00028d3f7e8d3f7e8c171680585b76000080
=Slice_merge#191212a3 3778cab7 16 585b80000282ecbf821c09801b74891fce8954c88054c88030fd01c5ef801b74800001761b74781b74783f7e763f7e76171680585b76000080
=Slice_merge#ba32479a 8c6a5cc4 16 585b80000281ecbf811c097f1b748482dd8300017d7d978310dd8300018300027dcdcb017d977d00017d6fa28300017f7d978210dd8300018200027fcdcb017d977f00017fbc1c8354c87f54c87f30fd01c5ef801b74860001861b748810dd8700017f7d978710dd8700018700027fcdcb017d977f00017f0002873f7e873f7e86171680585b01000080
=Slice_merge#f1b5d18d 8637511a 512 585b80000280ecbf7c1c097a1b747f1c2e7fcdcb017d977fb4cb7fcdcb017d977fbc1c7f54c87a54c87a30fd01c5ef801b74890001891b748b5ac88acdcb017d978a00028a3f7e8a3f7e89171680585b74000080
=Slice_merge#f9999cb5 3778cab7 4096 585b80000282ecbf821c09801b74891fce8954c88054c88030fd01c5ef801b74830001811b74861b74863f7e863f7e81171680585b7d000080
=Slice_merge_pass#18c0d20c a85c2218 8192 585b801b7483821f82cb108254c88110dd777d97770001777479810001820002821b7482585b80000182000282d7108195b881000282585b79d71082585b8095b8811b748856218810dd877d97870001878bbf8810dd877d9787000187250f8810dd877d97870001878bbf8810dd877d978700018767a98846ba812a7e81000101000281000181585b01000181000182bb3482000080
=Slice_merge_pass#4031ab3c a85c2218 512 585b801b7483821f82cb108254c88110dd817d977c0001817479810001820002821b747f585b7c00017f000282d7107f95b87e000282585b81d7107f585b7d95b87e1b748356218310dd837d97790001838bbf8310dd837d9779000183250f8310dd837d977a0001838bbf8310dd837d977a00018367a98346ba7e2a7e7e00010100027e00017e585b0100017e00017fbb3482000080
=Slice_merge_pass#9cd1bc19 d01e3630 8192 585b801b7483821f82cb108186e27e0001810002821b7481585b7e000181000282d7108195b880000282585b7dd71081585b7e95b8801b74865cc48646ba802a7e80000101000280000180585b01000180000181bb3482000080
=Slice_merge_pass#a641289e f28704c7 16 585b801b7484821f83cb1083f5787f00017e7d977c10dd7f00017c00027ecdcb017d977e00017e74797f0001830002831b7482585b7e000182000283d7108295b880000283585b7ed71082585b8195b8801b74850b3a850001807d978410dd85000184000280cdcb017d97800001806fa2850001807d978410dd85000184000280cdcb017d97800001807448850001807d978410dd85000184000280cdcb017d97800001806fa2850001807d978410dd85000184000280cdcb017d978000018067a98546ba802a7e80000101000280000180585b01000180000182bb3483000080
=Slice_merge_pass#b27b7d53 a8209c76 512 585b801b7483821f82cb1082c61681cdcb017d97817479810001820002821b7481585b80000181000282d7107e95b87d000282585b7dd71081585b8195b87d1b7482167081cdcb017d9781b4cb81cdcb017d9781c03a81cdcb017d9781b4cb81cdcb017d978167a98146ba7d2a7e7d00010100027d00017d585b0100017d000181bb3482000080
=Slice_merge_sort#4c2ee9df a536ca59 128 585b801b7488e9228810dd877d9786000187c3c788d710800001801b748f4e668f1b748f10dd8e7d978d00018e70278f10dd8e7d978d00018e70278f10dd8c7d978a00018c70278f10dd8e7d978d00018e70278f10dd8e7d978d00018e70278f10dd8e7d978c00018e43af8f585b8c00018f0001801b74830001821b748874218854c88817168810dd837d978300018300028800018800017b00028800017b1b748bf0738a00018800018895b882000080
=Slice_merge_sort#54585be2 21db7318 4 585b801b7487aa46870001857d978410dd87000184000285cdcb017d9785000185c3c787d710800001801b74884e668810dd880001867d978510dd88000185000286cdcb017d97860001868251880001867d978610dd88000186000286cdcb017d97860001868251880001867d978510dd88000185000286cdcb017d97860001868251880001867d978510dd88000185000286cdcb017d97860001868251880001867d978610dd88000186000286cdcb017d97860001868251880001867d978510dd88000185000286cdcb017d978600018643af88585b800001880001801b74820001801b748274218054c88069d9800001807d970110dd80000101000280cdcb017d97800001800002800001800001010002800001011b7483f0738200018000018095b880000080
=Slice_merge_sort#5e9d0095 cd4924c4 1024 585b801b74860a4086d710800001801b74884e6688184588585b800001880001801b74820001801b748374218254c88217168200018200016b00028200016b1b7485f0738400018200018295b880000080
=Slice_merge_sort#75705682 a536ca59 512 585b801b7487e9228710dd877d9781000187c3c787d710800001801b74864e66861b748310dd837d977e00018370278310dd837d977e00018370278310dd837d977e00018370278310dd837d977e00018370278310dd837d977e00018370278310dd837d977e00018343af83585b840001860001801b74820001801b748274218054c88517168410dd847d977e00018400028400017d00017f00028000017f1b7480f0737f00017d00018095b880000080
=Slice_merge_sort#defd85d5 91f78538 128 585b801b74870da187cdcb017d9787c3c787d710800001801b74864e66865ac884cdcb017d978487d584cdcb017d978487d584cdcb017d978487d584cdcb017d978487d584cdcb017d978487d584cdcb017d978443af84585b840001860001801b74820001801b748274218054c881df2c81cdcb017d97810002810001800001710002800001711b7483f0738100018000018095b880000080
=Slice_order_first_run#b512d9a7 4642c469 2048 1216800002802a3280
=Slice_order_first_run#fdcbd1ab 4642c469 1024 1216800002802a3280
=Slice_permute_in_place#51d13be1 51bf0d26 128 0001801b748d27908d1b748de7168d000080
=Slice_prefetch#b33a342c 00000000 32768 000080
=Slice_radix_pass#19927fbf a5944176 64 c5ef801b74919a549110dd800000010b6f80d71076997976000001ae1380bb3480ebf480000001c06d801b7491c549910001801b748d01ce8d0001801b7491b103911b749100019183b891cb1080cb10010000800001011b74011b74011b740100000170f601cb1001cb100154c8014cfb01bb3401000001
=Slice_radix_sort#4a2c1bfd 30efa95f 64 000180cb1080cb1080cb1080ba4980af4a80f0800100018010dd800001011b74800000012a3280000001
=Slice_reverse_first#9ad8022c 52a62a5a 1024 16ba801b7480227301000080
=Slice_reverse_first#eee84450 52a62a5a 2048 16ba801b7480227301000080
=Slice_sort_by_saved_keys#2f2e9266 25864557 128 cb10800001791b74801b7482f8fd82cdcb017d97820002825ac880cdcb807d97010002800001805ac880cdcb807d9701000180000282f08080bb3480000079abc3800000010001801b748d92298d585b801b748dbb348d30fd80
=Slice_sort_by_saved_keys#ce238363 75749c88 4 cb108000017b1b74831b7483d85b8300017d7d978310dd8300018300027dcdcb017d977d00017d00028310dd830001837d970110dd83000101000283cdcb837d970100018300028300018310dd7f00017f7d970110dd7f00010100027fcdcb7f7d970100017f00017f000283f0807fbb348300007babc37f00000100017f1b748b31b48b585b7f1b748bbb348b30fd7f
=Slice_sort_keyed#54127abf 3e67bcca 128 28da804e767f10dd800001011b74803e807f00017f585b7b10dd8000018010dd0110dd01000101ba8a01000101000080
=Slice_sort_up_integer#c9766c82 71a52160 512 22a9804e760110dd800001801b74723e8001000101585b7210dd7200017210dd0110dd01000101ba8a01000101000080
=Slice_sort_values#075eb95f b48361ca 128 cb1080585b01e5a6801b748112168100017b1030801b748483b383585b8110dd831b74806d17017d970147800193a2011b74011b740110dd0110dd01000201000101cb0801c61601cdcb017d970100020100010192a301674c010002010002010001010001011b740100010143af0100010100018010dd80585b800001011b7401345001ca7701af4a01000201585b01bb340100010100018046ba8100018000017d00017b1b747d585b7c1b747edf927d10dd7d000179ba8a7cbb347d00017c00017b000080
=Slice_sort_values#90fe345f 93e1ed8b 128 cb1080585b01e5a6801b74801216800001761030801b748783b387585b8610dd871b74806d177e7d970147807e93a2871b74871b748710dd8710dd7d00027d00017dcb088754c88510dd827d978200018200028500018692a387674c760002760002010001720001761b747e00017d43af7200017e00017e10dd80585b800001721b747a34507aca7779af4a7a000279585b75bb347a00017200018046ba800001800001720001701b7472585b701b7472df927010dd70000101ba8a70bb3470000170000170000080
=Slice_sort_values#cddf58e9 93e1ed8b 8192 cb1080585b80e5a67b1b747c12167c00017b1030781b747a83b37a585b7910dd7a1b74786d17017d970147800193a2011b74011b740110dd0110dd01000201000101cb080154c80110dd017d970100010100020100010192a301674c010002010002010001010001011b740100010143af0100010100017810dd78585b780001011b7401345001ca7701af4a01000201585b01bb340100010100017846ba7c00017a00017a0001761b7479585b781b747bdf927a10dd7a000176ba8a79bb347a000178000176000080
=Slice_sort_values#e74b3e8f cb1b6c0b 8192 cb1080585b80e5a6011b74011216010001011030011b740183b301585b0110dd011b74016d17017d970147800193a2011b74011b740110dd0110dd01000201000101cb080154c80100010192a301674c010002010002010001010001011b740100010143af0100010100010110dd01585b010001011b7401345001ca7701af4a01000201585b01bb340100010100010146ba010001010001010001011b7401585b011b7401df920110dd01000101ba8a01bb3401000101000101000080
=Slice_sort_values#efb20981 cb1b6c0b 8192 cb1080585b80e5a67b1b747b12167b00010110307b1b747d83b37c585b7b10dd7c1b747b6d17017d970147800193a2011b74011b740110dd0110dd01000201000101cb080154c80100010192a301674c010002010002010001010001011b740100010143af0100010100017b10dd7b585b7b0001011b7401345001ca7701af4a01000201585b01bb340100010100017b46ba7b00017b0001010001011b7401585b011b7401df920110dd01000101ba8a01bb3401000101000101000080
=Slice_try_insertion_sort#0ed3b165 b300ffff 64 44e7801b7491cb109100017f1b748e54c88ef0808e54c87f000076c5ef7fbb3491000080
=Str_next_char#c6de41f8 e8b362df 16384 10dd8000007b1b747f3f527f75c2011b7401cb10012e1601253e010002010000012a3201
=Str_repeat#9d9cb531 f618b3a3 512 cb108000007610dd801b74800000809f7f0195b80100010110dd010001018611010001010001015716011b7401a0f401000101000101000001
=Str_slice#beb2a7ea f2b4592c 4096 cb1080cb1080cb10803e80801b7401cb10012e1601253e010002803e80801b7401cb10012e1601253e01000280000080000001
=Str_to_int#dc019548 28170a05 131072 abc3800000802a3268
=Str_trim_end_chars#481b9cee 59dc4429 32768 0001801b748454c88457ce84000101000284f08083000080
=Str_trim_start_chars#a9429634 a8cbcff2 131072 0001801b74801b748057ce80000101000280bb3470000080
=Str_with_commas#323e20a4 03ec5cc8 2048 0001801b7480cb1080cdcb80000101000280000180bb340100010110dd80000180000101cb1080f080010002800000011b7484cb1083cdcb83000101000283bb34838f698000018000010100018093a280e85b78abc380000180000101000080
=Text_add_any_int#d4608b4b bc03e0ef 131072 49ce801375011b7480380e800b6f011b7401278901406101b39c011b7401bd3f0157bf0136e1011b7401278901e88f01c67301b39c01
=Text_add_int#b94fedba f617a545 524288 cb10801b7480271f7f585b7c000080
=Text_lower_after#8df804d4 cff5685e 128 0001801b74826792804ee380bb3480000080
=WordParts_list#fbe7c2b9 1abea02a 1024 0001800001841b748610dd8510dd8410dd8410dd84253e84000285bb348310dd8400018054c884bb34831b748510dd8410dd8310dd8310dd83253e83000284000181bb3483000180bb34808644805a6480bb346e9def8010dd0110dd0110dd01253e01000280000180bb340100016eabc36cbb340100016c00018410dd84000184000080
=add_cell#e222fd5b f94887c0 65536 00bd8046ba801886808251692a3269000001
=array_of_copies#b2d180ca 00000000 4096 000080
=array_of_copies#e5ef4689 00000000 4096 000080
=ascii_prefix_size#0c0b6378 aeaa3175 131072 cb108030fd781b74801b747e10dd67000165ee00657fbb7e00017e1b7487cb108638b901e04086cad97e00017ea8bc0171fc01ae920100017ebb34811b7489cb108938b901e040895f7b81310501f5788100017dbc7f8070270100010100010110dd80000101000180000080
=build_table#422e48f6 59939b62 512 43af801b748010dd8010dd8000010110dd801b7480585b7a1b748010dd80585b8043af01bb3480585b801b749012e3903f7e9010dd80f43580bb34012a3201
=build_table#7f208fd2 59939b62 64 43af801b748010dd8010dd8000010110dd801b747b585b7f1b748610dd85585b8543af01bb3485585b801b748712e3873f7e8710dd80f43580bb34012a3201
=build_table#c4df3f67 59939b62 32 43af801b748010dd8010dd8000010110dd801b747f585b7d1b748310dd83585b8343af01bb3483585b801b748a12e38a3f7e8a10dd80f43580bb34012a3201
=cell_of_entry#2c7c7fca 3885f9b4 32 3e80803bab0120c1800002800001011030800001801b74856a558500008000028499c701fc4784bb3484345080bb34803c80010001800001847a0284000001
=cells_for#2e12c130 18dfdc31 512 585b801b74841b7484000201c45384645201000284bc9383000080
=choose_index#ecc84296 f7564351 2097152 277280
=digits_to_ascii#dd655fda 268d4c75 131072 e8a1801b7486719c86000080
=eight_digits#3a62d901 e686137c 131072 0e9c80
=either#b5b41935 00000000 524288 000080
=empty_table#c4ae253a cb5e209e 512 70278000017f000080
=ends_of_pairs#6ddd1899 fdcefa74 512 13fa801b74837b1682000080
=fill_cell#cae1a22a 3f90226a 1024 3e808000000115bd80
=first_candidates#16b904da 85d58736 8 312a803450809c277e1b748a92fc8a38b97ee0408aa3b87e00017ebb340100017ea3b88000007eae927e1b748892fc8838b97ee04088f0807e1b748892fc8838b901e0408852047e
=first_index_in_long#149081fe 205fa464 1024 f080801b7482bb34811b748bb75d8b00018b0001012d8f8b00018b00010147578b00018b00010147578b00018b0001019a198b000281000101bb3481bb34801b748ab75d8a00018a0001012d8f8a00018a00010147578a00018a00010147578a00018a0001019a198a00028000010100018010dd80000080bb34011b7401b75d01000101000101cfde0138b901e040015f7b01d5e601f57801000001319901
=first_index_in_long#efe429f4 64989482 8192 f080801b7485bb34851b748fb1178f000285000180bb3484bb34761b7481b1178000027600016d00017610dd80000076bb34811b748910dd8938b980e040895f7b81d5e680f5787e00000131997e
=first_index_in_long#f26f7ff3 7cfafb2c 8192 f080801b7485bb34841b748e74618e000284000101bb3484bb34801b748a74618a00028000010100018010dd80000080bb34011b7401af200138b901e040015f7b01d5e601f57801000001319901
=four_digits_to_ascii#121f4ab4 35a24ced 262144 71f8801b7485719c84000080
=needs_larger_table#a3ba8fd3 87bdb215 1024 197980000201c45380645201000080
=next_lead#27c4a160 08711906 1024 e17b8000010110308010dd800002803bab0120c180000180e76b0199c701fc4701bb3401345001bb34013c8001000101000101cb1d010001801b7484a3b884e8658400028499c701fc4784bb348334507fbb347f3c806f00017f0001847a02841b74804e748000028013756f000080
=plan_table#f67f095b 57e6c10a 512 98d48000000100000178a58000018058f580253e80000080000001
=quick_hash_native#2acbe737 e1c1cc33 64 9a598055c50165e501000101331480779b80779b01689e8055c50165e501000101331480779b01779b80689e8055c58065e580000180331480779b80779b01aeb080cb1080c99c807c990165e5011cd301000080
=quick_hash_native#4ff9f26e 874c574a 262144 9a598055c50165e501000101331480779b80779b01689e8055c50165e501000101331480779b01779b80689e8055c58065e580000180331480779b80779b01689e8055c50165e501000101331480779b01779b80aeb080cb1080c99c017c998065e5801cd380000080
=quick_hash_native#52bdaf92 941ad7cc 65536 b3148065e501320d80ee007c1b747ca47c6965e569bb34696d3f7c65e57c00017ccb107fd2e87f65e57f00017f1b746ad5ee6a65e56a00016a55c50165e50100010100016a00017fdf6680cb1001c99c017c998065e5011cd380000080
=quick_hash_native#5ea7c945 e6c000c4 4096 9a598055c50165e501000101331480779b80779b01aeb080cb1080c99c807c990165e5011cd301000080
=quick_hash_native#b4bb9b2e dfc4f138 256 a0c58055c50165e501000101331480779b80779b01aeb080cb1080c99c807c990165e5011cd301000080
=quick_hash_native#eff78bf6 a3a7c776 256 a0c58055c50165e501000101331480779b80779b011c3a8055c50165e501000101331480779b80779b011c3a8055c50165e501000101331480779b80779b01aeb080cb1080c99c807c990165e5011cd301000080
=u64_mul_high#98b4209f 942dc7f2 524288 b97480
=up_to_four_digits#4bbf96c5 61969e46 262144 aa5280
=zero_item#b934d69f 00000000 1024 000080
=zero_item#ee24ba7d 00000000 2048 000080
@std/system
=Disk_read_at_yielding_door#f16cd179 94ab10c6 128 60d780000180000101000101000101000101cb108010dd80cb1080cb108010dd01585b01000101000080
@unicode/unicode
=char_width#25fabeb6 611e89d9 8192 49ce80cb10801b748000018000018072c30170f60100010100010110dd01000101249a0170f60100010100010110dd0100010194a5011b74010001010001013fd080
=columns_by_chars#da678311 8a09a95e 1024 000180abc386cb108610dd0110dd01cb1001cdcb0100010100010100018600028600000105c286000080
=display_width#bff4d317 659a759b 1024 1b7480cb1001abc3800000802a3201
