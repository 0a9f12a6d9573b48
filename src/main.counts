@
=equal#2f43f6ca ad2ee0d4 524288 10dd8010dd8010dd8010dd8010dd8000008000005e00007400006c000001000001
=equal#5ee62218 4f4135ab 65536 10dd8010dd8010dd7e10dd7c00007c00000100007c00007e000075
=equal#612818dc 9022b33e 262144 10dd8010dd8010dd8000008000000100007100006c
=equal#85556804 ac7ee4f1 2097152 10dd8010dd7e10dd7810dd7710dd7410dd7400007400000100000100007600006600007e00007e
=equal#a988ba8a 9022b33e 16384 10dd8010dd7e10dd7e00007e00000100007800007d
=equal#ab35cdf7 4f4135ab 131072 10dd8010dd8010dd8010dd8000008000006a00006d000072000074
=get_widths#00000000 00000000 4096 000080
=routine_is_boundary_of_row#d3adf804 5eeb9c6b 65536 174f80b5b67ffcdf7d
@./src/bits
=cleared#21bbd3a7 1bcd6e33 16384 e0f380
=fill#355ed917 60354f21 2097152 a7e3801b7482ce6880000172cb1080000101244e80cb1080000101cb1080000173244e801f3680000080
=last_set#3bc5cd76 65ff4525 4194304 7ee3801b7481868f8000017fcb107c000101244e7cfc478052797f00007e
=next_clear#4c2832fa 01464e7c 1048576 f13a801b74805001804d0b80bb347b95b871000080
=next_set#338432a4 01464e7c 4194304 f13a801b74815001804d0b7fbb347e95b87e000080
@./src/body
=Band_around#66bcf694 00000000 524288 000080
=Body_add_outline#3460be9a c569d128 512 15798028da7e00007e61f67e1b74880001871b748abc93881b748a9f8c889a2288000184cb1087000101244e87cb1088000101cb1088000188244e7d4e8588238e811b74800001808e8e811b7481000181637d81e0408821b188bb348700007e
=Body_has_between#8e26217f bdf52f7b 65536 cb10801b7477cb10779dac770001771b74798ea277377601000177000177cb10770001770001641b74685334673776640001670001640001771b7477cb10771b74770001771b74774479771b74773e80779a2277000101cb1077000163244e77cb1077000101cb1077000177244e014e8577238e011b74010001018e8e011b7401000101637d01035a77000077bb3463bb3463000063000080
=Body_new#202a70ed 00000000 262144 000080
=Draft_add_strip#1af91c34 641869ca 2097152 aa6a8000007e0fe67e6676681b746e90e96d1b746d00016d8e8e6d1b746d00016d48776d00016800007e
=Draft_end_band#7c826816 7339879c 262144 1b7480f0807e10dd800000011b7480f5787e3e807e1b747ef0807ef3687e1b7483ee128200016cbb348200017e10dd7e00016c00017e0ad87e00017e585b01cb107e00017e585b0142c97e00017e1b7483db878200007e
=Draft_finish#d324824b adfc57be 131072 3e808004ab80000001
=Draft_is_alike#d584ab91 725acec7 131072 fb6d8000006f1b74854482843e806f585b843e806fb2ff6d00016c000284bb3484000078000080
=Draft_is_in_order#0d443a2c e9d6e1d8 131072 0001801b7482cb10800001801b7485d078851b7485bb3485000101cb10801b7480cb10807d9780000101000180000280bb34800000010001801b74852326851b7485cb1085cb10851b7485cb10853e808581896e000185000101000285bb348500010100018000028010dd8010dd6f43af6f74796f3a6080000001
=Draft_new#c37f6240 00000000 131072 000080
=Strip_is_unbroken#3b20879e 8af4d7c1 8388608 fcdf80
=mark_cells#a2d05314 fad12b2a 32768 00018093a2831b748cea118cd0e38ce0408cbb34820001801b7488358488000080
=of_piece#2601bda8 71bc3939 512 43af801b748b00018b1b748df46c8b1b748b43af8bbb348b57e78b30fd80
@./src/box
=Bounds_common#d7604edd 7fa5167e 8388608 e8e680
=Bounds_framed#5c3279c9 4f99c18e 1048576 2a3280
=Bounds_hull#336815a3 4a0b251c 2097152 3e808000007a3e8080000001e81380
=Bounds_is_empty#fbffe4b8 da9663bb 8388608 cb1080cb107fcdcb7f000080
=Bounds_meets#c0b0ac6c 926b9205 262144 6d6c80
=Bounds_shadow#2b32a97e ea0621ff 4194304 b2a980
=Bounds_shifted#251d421c 35a63c66 4194304 8e9680
@./src/canvas
=Canvas_draw#8f55cd4c c618b2c8 16384 10dd802a32670001801b748c9e658c6ac282585b7f000182bb348c000080
=Canvas_move_piece#2accbffd 84e10e6f 65536 9e6580056b77988c801b74829e6580eadd803b5880000180fca077000175e7c976fca08000017bfca080000176e7c97fbb3480ddc6801b748a00028acb1083cb1083cb108344e781cb1080103080000180000183cb1079cb1079cb107944e777cb1077103077000177000179000179000183bb348a000080
=Canvas_new#3dff8fd6 82123bcd 4 96ff801b748ecb108ecb108e00018e000183c75e8ef2e780
=Canvas_printed#ca829956 826fa891 8192 f12980
=Canvas_redraw#e6d3479c 46900e21 16384 e212801b7480592f7b1b748a10dd8a0001882bbc86bb348abb347b0c1f8000007881eb801b74828f75821b748caf208cbb348c0001821b748fbf028f1b74992c30991b7499bb3499eddc8f54c882bb34810001801b748a9ecb8acb88869e65864272861b7487c109871b7491af2091bb34910001871b7493d8b5931b749d10dd9d4ab89d1b749dbb349d416d9354c887bb3484000286cb1080cb1080cb108044e77fcb1079103079000179000180cb107acb107acb107744e772cb107710307300017700017700017a000180fca08600007fbb348a00007a
=Canvas_set_caption#46d3e7c3 5436f065 8192 589680725d64587e80
@./src/cards
=Card_finish#a6c288c0 3080dec3 512 df9d801b7499278999000080
=flat_card#09da9e1c 8f95c1c4 128 43af801b748dea3e8d2a3280
=landings#066c27d0 0a07f02e 128 43af801b7482a27d811b748cf0808c1b748ecb108e1b748e00018d00018a10dd8e4e748d00018a00028e00018cbb348c00010100028c81eb8c1b7491501c911b7401186101cb10911b7491186191cb1091cb1091000191000101585b0110dd9144bf911b7401186101cb10911b7491186191cb1091cb1091000191000101585b0110dd91000191cb109368c5931b7401186101cb10931b7493186193cb1093cb1093000193000101585b0110dd9344bf931b7401186101cb10931b7493186193cb1093cb1093000193000101585b0110dd93000193cb1095515a95cb10951b74950001950001951b7495bb34941b7493bb349100000100000100019100000100000100018c2a3280
=layer_fronts#865b0506 4d246000 512 0001801b7482eddc80000080
=slices#e9c472fc fde9c3e9 4 0001801b748b174f8b585b80585b8b1b748c10df8a00018bbb348b2a3280
=turned_card#f3fb9b13 74c47e95 512 10dd8000017c00017f1b7492000292000292cdcb017d9792000292000292bb349200017f10dd8010dd7f00010100017f1b7492000292000292cdcb017d9792000292000292bb349200017f10dd7f00017fcba37f1b7492f57892988c8a1b7495d06195cb10951b749500019500018c10dd95a3b89581eb95bb3495bb34922a327f2a327c
=turned_slices#f6d5a8da 14b2776b 4 01db801b748b90418b0001801b748b10dd8b00028b674701cb1001121601bb3401000101585b8b1b748c2be98a00018b00018bbb348b585b801b7489cb1089cdcb86000188000289000184bb34897197802b1f80c07480f862801b7484bb3483dbd3801b74892273890001801b748bee008b1b748d22738b00018b1b748fcce38ebb348b0000802a32012a32012a3201
=worker#f6d5a8da b34d14e1 128 07ff80cb10800001801b74820214801b74840001831b748a53348a37768700018a0001831b748ab1538a37768900018a3b8883bb34800000802a32012a3201
@./src/change
=Planner_behind_curtain#96af41c2 2f089672 4096 276880e89b8000018010dd01000101b69980000001000001
=Planner_in_full_view#ba8d9ee2 02330b9f 4096 10dd8000017d00017f0001801b748110dd81000180cb107ecb107ecb107ebaff7e1b7401a0d001dbd30100017e447981e89b810001801b7485000284000101bb34840001800002800001017c328000007dabc37e00007210dd7e10dd7e1f697e00027e00017800017e10dd7f10dd6e00016e00010100016ebb347e00007f00000110dd76000076000001
=Planner_plan#621c5f16 36155294 4096 84d98000007dabc37f00007f000001000001
@./src/clutches
=Clutches_engage#5d5cfe29 0d5e93a1 65536 10dd800000010001801b748410dd83253e81000181000283000101bb3483000180000280000001000080
=Clutches_new#608034cf 00000000 8192 000080
=Clutches_release#c1f1853c 00000000 65536 000080
@./src/collisions
=along_one_axis#ae2d920b 28b43b4a 512 6308804e748030f780585b0178518000000130fd80
=between#f6e5cbf8 33f79a44 512 a3b880a3b880a3b8804e747600018000028000028000028000027b00027a2a320100027ba3b876abc37b00007b0000012a326e2a3280
=blocked_poses#6c0f19ae b4ff642a 4096 75c280c61b7f1b7481204d7f00007f00007d
=direction#cb6d8528 4f209637 8192 fe588000007e00007f
=pose_by_pose#0fb64a0d a05a2196 128 3e808000017f1b748a21e48a00017b1b7484000284585b013f258443af8400017bc641842a3280
=travel#f94daca8 2ed8337c 4096 a1db80
@./src/color_lines
=ColorLines_apply_rewrites#c118b8c6 131bc007 4096 1b74804ef580725d7d0001801b748b1b748b6ed188bb348b0001801b748b54c88b6ed18800018b0001801b748b84fa8b1b748b00018b000180739e8b1b748feddc8fbb348b000080000078
=ColorLines_find_rewrites#2a420365 ac27fb8f 4096 81eb801b7485000184a3b88c13918ca0248dbb348afd928c1b749692cb96d0e392e04096189b8c1b749692cb96d0e392e040962dc08cb2688700018cd3958c10dd8c00018a1b749492cb94d0e38ee0409400018a1b749492cb94d0e38ee040945fef8a34508b725d77c0fb8b1b7491a3bb911b749bbb349bb5f0911b749bbb349ba5e79101ef8bb7528212188bf0808b988c8b00018cbb3484000080
=ColorLines_set_caption#6a633777 381a3cd5 8192 93ee80000180585b01000080
=ColorLines_update#8bc16e41 e52da3b5 8192 10dd8000007e00017e1b74808d577fcb1088467b88bb3488bb347f30fd7e
@./src/covering
=Seen_least_left#69ffa3fe 11ccdfd6 1048576 55f58000000114e780
=Seen_new#3ff428c3 62aef67a 131072 30fd80
=best_notch#b04150e0 26601659 131072 abc380a1fe7f1b5f7b00017d00007f60747d1b74846d9784585b01f5c8841b5f80000183bb348410dd7d000101cb107d585b6c00017d1b748400028400010110dd840001817d978210dd8400018210dd810001807d977f10dd8100017f10dd8000017d7d977e10dd8000017e00027dcdcb017d977d00017d000284000181000182bb348400017d10dd7d585b7d1b748410dd840001817d978210dd8400018210dd8100017f7d978010dd8100018010dd7f00017c7d977e10dd7f00017e00027ccdcb017d977c00017c0002843e807e585b7dbb348400007d000001
=each_best_notch#39efe24a 293b2384 8192 8eb4801b7488275c882c9287f67b8443af8510dd871b748737cd87000101f39187537e01a3a801000187988c87cb108a9e658a000186988c8900018200028700018210dd87a3a801cb10019e6501000101988c01000101000201000101000101000187000187000187bb3488000080
=improve#f1433a83 7c1f01fb 131072 000280585b0109788000017e7d977e10dd8000017e10dd7e0001777d977e10dd7e00017e10dd770001017d977710dd77000177000201cdcb017d970100010100028062b18010dd8000017e7d977e10dd8000017e10dd7e00017e7d977410dd7e00017410dd7e0001017d977e10dd7e00017e000201cdcb017d970100010100028000027d00017e00017d000180000080
=nearest_to_hide_all#9a061387 ea21779d 131072 fb3780cb10801b7480cb107fcb107e99c06e00017e00027f00027f585b011ba27f00007f00027a1b5f72bb347a00017a00007d
@./src/cue_sheet
=add_move#446a6983 416e5e4f 131072 0005804f497f00017d00017d00017f4f497c00017a00017a00017c1b7477000175000175000177702780f0807e9d4d80cb10771b74760001761b7474cb1074d029728cd172090301bb34010001010001740001803e8080000179000080000001000001
=add_span#4dbd8600 211713d3 65536 234e801b7481bb347ef9a7801b748100017e000080
=objection_text#cf744dc1 88e450cd 4096 0003802a32802a3277000001
=stuck_text#fa117ba5 c7b38730 4096 01698004ba8004ba7304ba01000001
=write#3b49d1cb dc47709a 4 43af801b748cc6418c10dd80000101cb1080585b7e00017e1b7484000284000101000284cdcb017d9784000284000101bb348400017e10dd800001800001801b748cc3d68c0001801b7484bb34830001801b749410dd9472b594585b930001910001940001941b749b5a7b9b8a4b94abc38700018700010110dd87000187000001bb34940001801b749410dd94bb3493bb34949a288000018000010110dd80000080000001
@./src/dead_end
=after_step#806a2f0c e2226964 1048576 0e5e800001801b748410df833e808012167ff0807d9d4d7fcb10011b74010001011b7401cb1001d029018cd101090301bb340100010100010100017f00007f00007c000079
=is_bare_spot#a6db19b0 55a435be 4096 d078801b7480cb10807d9780000180000280000280585b800002800001801b7489a3b8899f8c89000001bb3489585b801b7487447987bb34871b7487f080879d4d87cb10011b74010001011b7401cb1001d029018cd101090301bb3401000101000101000187ca8087000080bb3486000001000001
=is_stuck#300d2e7c 663e9c7a 32 585b801b748410df83585b801b7497f0809700018010dd970001971b749babc39aabc399000198585b97000197abc39babc399000199585b93000197bb349a0001970001801b7484904183abc380000001000080
=linked_pieces#aaf7d3cf e60ce37a 128 585b801b7485f0808400018010dd85988c841b7486bb34843e8084988c841b7485bb34830001840001841b7487abc3859e6583585b83bb34850001842a3280
@./src/figure
=Figure_can_hide#77cb76a0 016cb4e6 65536 cb10801b7480cb10801b74807d97630002800001011b7401000201585b0118df01000001bb3401000001000080
=Figure_drop_gaps#65274977 605a3c4f 512 0001801b748ff02f8fbb348f000080
=Figure_is_at#50fd176d ff5e25b8 32768 000280ce7f013e8080585b0118df8057aa80585b01cc4b80000080
=Figure_new#a5799556 27f553ab 512 60d78000016f42437f42437c537a80585b771b7490c64190000077000001
=Figure_notches_around#e46477d5 7c273bae 131072 338e80
=Figure_notches_meeting#b222581f fb5ece29 65536 976480
=Figure_notches_within#25a9819a 63c77be3 131072 0002800000010001801b74831b748210dd81cb107fa1627f00007c10dd81db5b7fbb348100007f
=Figure_pose_count#8f073639 d5d559d4 2048 cefc80
=Placed_bounds#372096d2 4f99c18e 8388608 2a3280
=Placed_is_at#f09b81b0 904c041e 65536 73a780
@./src/hints
=Hints_ask_for_cover#b71627f5 4f99c18e 8192 2a3280
=Hints_each_useful#13d6dbbe 13331ca1 65536 0001801b7483988c81cb10829e657d000101988c7d000181000281000181bb34811b7486f0808600018010dd86a311861b748aee2f8aeebb88eebb8814d28a00027f0001011b747f9c277d77b47d1b748a0001877ee38acb108a33f88a1b74863c3b8601c77b00018500028643af7a121686988c840001840001861b7486abe485cb10879e6586000181988c86000185000285585b85abc3868d26841c1784abc384f0807c1b7484c5ef840001840002842809830ff68229be8125c58300018300017a585b80abc384f0807c1b7484c5ef01000184000284f6de830ff68129be8225c58300018300017d585b8010dd8410dd7aabc301000101585b01a84684eebb83eebb8114d28400028000017e1b747e9c277c77b47c1b748300017d7ee38312168410dd82000101f57882537e7ca3a878000182988c82cb10859e6585000181988c8400017f00028200017f10dd82a3a87ccb107e9e657e00017c988c7c00017100027c00017100017c00018200018210dd84988c84cb10879e6586000181988c8600018300028400018300018410dd84ce8884cb10889e658700017f988c87000183000284000183000184000184000184585b7a00018400018630fd80
=MoveSet_clear#ce7176cc c9c9078a 131072 0001801b7486904186000080
@./src/machine
=Machine_do_meet#c49f935b c4b7c38b 65536 cb8880cec38000028074787f585b7b0001801b74841216841b7484bb34821b7484f080829d4d84cb107e1b747e00017e1b7478cb1078d029728cd177090301bb34010001010001780001835f0c84bb34821b7484f080829d4d84cb107e1b747e00017e1b7478cb1078d029728cd177090301bb3401000101000178000183a50a84909d80cdd778000184000284000001870584f4b18310dd84f4b183000184000080
=Machine_drive#9ae356ea 5f7a49c6 524288 10dd8019f87f000176cb107f1b747c00017b00017a00017c10dd7ef0807eee0076a7bc7e00057f1b747ebb347d1b747ef0807d9d4d7ecb10761b74750001751b7472cb1072d0296b8cd171090301bb340100010100017200017e75967e585b7b43af7a00007f00000100007c
=Machine_drive_to#6eb9049c f8ea1c00 262144 04ab80
=Machine_engage#6293eb67 b0df45b3 65536 447980585b805c25010002803e80808e52803e808093a280b782800000012a32012a32012a3201
=Machine_has_set#74e399d0 10a0768b 4096 000280a3b8803e80802a3280000001
=Machine_is_safe_along#62bf811c 302b1458 262144 988c801b74839f8c830f6282eebb81eebb8114d2820002680001011b74689c276677b4651b74820001807ee3829fea82585b7d000283000001bb3483174f8001c7790001803a6080
=Machine_is_safe_until#17844341 98c171be 131072 ba8a801b748410dd8375c281000001bb34830001801b748410dd83b6a0833e807e000101bb3483000180000280000080000001
=Machine_is_still#6f3ded8b 4f99c18e 4096 2a3280
=Machine_list_notches#dfe57af8 0fb61ed9 16384 1b7480725d670001801b748c10df8c0001801b748410dd8319f88300017acb10821b747a00017a00010100017a10dd82f08082ee007960de8210dd831b7482f080809d4d82cb10791b74790001791b7473cb1073d0296f8cd173090301bb3401000101000173000182000182bb3483000080
=Machine_new#486f1d94 e1ba4e6c 8192 93c480
=Machine_next_event#397d1fdb 9a55b116 262144 cb10801b748000018000017a0002800001011b740110dd0119f801000101cb10011b740100010100010100010110dd01f08001ee000160de01103001bb34010000012b2c80
=Machine_run_to#1e4bfaae 6a77bd61 32768 0001801216861b7480585b80000080abc385000185000001
=Machine_steady_until#1c8bc126 c073ec94 131072 cb10801b748000018000017a10dd8081eb8000017a10dd8000018000017a0001801b748410dd83b7bd821b7482103082000182bb348342c980
=Machine_step#e2c06d23 6d41a6e9 131072 585b80cb10811b748110dd81abc37d00017d000001cb108000007d00027f75c27f00007f0001010001011b740110dd01abc301000101000001bb3401000001
=Machine_stretch#9d445c1b d5a9099a 262144 10dd8019f87f000178cb107f1b747c00017c00010100017c10dd7ef0807eee0076a7bc7e10dd7f766c7ecb1076cb1076cb1076baff761b7401a0d001dbd301000176dea47e00007c00007b
@./src/main
=print_stills#ec1d3b28 ee6f4182 1 10dd80d15a01bf6c0110dd800001010001801b7490bb349000018043af801b74903cae90bb3490000001000080
@./src/moves
=Move_after_steps#4932864b 55da0c7b 524288 1b74801b5f7e9d4d80cb107a1b747a00017a1b7474cb1074d029718cd173090301bb3401000101000174000180e7b880
=Move_first_steps#9f304b90 569bb2d5 2097152 bcab80
=Move_is_on_track#8d7455b5 417042a4 2097152 cd4980cb10801b748010dd809dac807d9780000180000080000001
=Move_length#552aa43b 9ca9c934 16777216 1b74801b5f7e00017e000080
=Move_ticks#2df8875d 31b1c883 2097152 ad9d80
=is_standing#8dda9ca5 c3c00b0b 4194304 c67e80
=notch_of#d20702f0 fca69ad8 16777216 03df80
=standing#73015e11 12585808 16777216 7eba80
@./src/offsets
=Offsets_mark#3c5a00a6 803beb5d 16384 c4f58034ca80000080
=Offsets_mark_sideways#8140b867 4877df13 2048 4885800001761b74788ea276377601000176000176cb108000017d00017f1b748153347f37767f00017f00017f9a22800001011b74018ea201377601000101000101cb108000017f00017b1b747d53347b37767b00017b00017b0001800001851b74861b7486fe5886000184000184345086fe588600018500018010dd8557ca850001861b74891b74891b74880001800001881b74881b748500018500018510dd865f19853e8085585b85585b748218744ee3019c27019c2701000174000185000185000080
=Offsets_new#92c333ba a2edb888 2048 50c380
=Offsets_poses#ebf5decb ff14a21b 4096 585b8028da82e22980000080
=meetings#392c872b 4be276a8 2048 3e808039c60139c680742380000001000280585b01585b80000080
@./src/order
=Preferences_new#ec917ce8 a6a3e1ac 128 0001801b748c85f38c10dd80000101cb1080585b7e00017d1b7485000284000101000284cdcb017d978400028400017ebb348400017d10dd80000180f084801b748cbb348c1b74800aa3801b748c035a8c1216801b7480585b011b7480f08001d06880035a80035a8095b880000180000180035a80035a0195b801000101035a80035a0195b8010d16010001011b74809eb801035a0195b801000101035a01035a0195b801000101035a01035a0195b801000101035a01000101035a0195b8010d16010001011b7480dbd301000180bc93802a3280
=find#02d3d7fa 8619e855 16384 0001801b748adf398a537e7fa3a87900018aa3b88a3e8087000186abc3820001820001861b7489c6418710dd7c3e807000000100007cbb348a2a327f
=has_no_cover#085cbc74 d90316ba 32768 1366803e807b10dd7a31f3013a607a000080
=is_always_seen#bdb822a4 1a8cb7d2 4096 abe4801b74883e808821e488abc3803e807f00007f00000100007c
=settle#3d941811 34673ac0 32768 9f8c8000007aabc38000008080b46e00000100006d000069000001
@./src/palette
=Palette_new#3c612316 bc289a91 2 585b80cb108d514c8d00018800018d11818dbb348d585b801b7485c64184585b801b7489dc2a89000080
@./src/patch
=Patch_add#3e0ca5dd ad924ac3 1048576 b572800001741b74788ea277377671000177000174cb10800001800001011b74015334013776010001010001010001801b7482a9fe811b7483988c8110dd8100018116ec011b7481bb340110dd81000181f08001a3b881000001794f811b748353f9813e807d9a227c000169cb107c000101244e7ccb107c000101cb107c000178244e7c4e857c238e781b746b00016b8e8e781b7478000178637d7800017d3e808023265e813c80000176cb1080000101244e80cb1080000101cb1080000180244e634e8580ca090128da01671a01000101cb1001000101244e01cb1001000101cb1001000101244e01c2d101000101c6a781000176cb1081000101244e81cb1081000101cb1081000181244e0187888134508310dd81000181f080011b7481f6f9811b7487e04087bb3481bb3481bb3481bb3481000080
=Patch_any_spot#0a5b1b39 0fe4ee18 4096 0001801b7486a3b88600017fbb348600017c10dd8046917f00017f16ec0100007f00007c
=Patch_cell_count#e96d6224 4e9a6269 262144 bb34801b7482b7388000018000010110dd80000180f080011b5f801b7485ce4b857c0e80000080
=Patch_count_behind#d98916a3 b826f9e4 524288 a3b880cdcb7a000180000280ef697a0001779205791b747b6b3879000179805b790001782bbc79cb1079d47e791b74841d8e8410dd7900017900010110dd79000179f08001575b79bb3401bb347900017900007aef698000017ace647f00017c1b747e8ea27c37765b00017c00017ccb107f00017e00017c1b747f53347d37767c00017d00017c8d7d7f1b748185707f1b7481bdd980cb108010dd80000180f080010001801b74824479803e80809a228000017bcb107f000101244e7fcb1080000101cb108000017f244e7c4e8580238e731b74730001738e8e731b7473000173637d73e040802d628013e08000018000010110dd80000180f080016d45801b7486b79d852541801b7480bb3401bb3480bb347f00017f000080
=Patch_empty#0303932a 00000000 8192 000080
=Patch_hide_behind#1ebd4196 2f8aa4f7 2097152 10dd80585b80000177000280ef6980000074a3b880cdcb77000180000280ef69770001019205771b74796b3877000176805b770001762bbc77cb10773824771b748093c9801b7477bb3401bb3477000177000077ef698000017fce647d0001591b745c8ea25b37760100015b000159cb107d00017d00016b1b747053346f37766d00016f00016b8d7d7d1b747f85707d1b747fbdd97dcb107d10dd7d00017df0800100017d1b747f44797d3e807d9a227d000171cb107d000101244e7dcb107d000101cb107d00017b244e7b4e857d238e5b1b745b00015b8e8e5b1b745b000101637d5be0407d2d627d739e7d1b748234418100017d1b747dbb3401bb347dbb347d00017d000080
=Patch_is_empty#988829db 4f99c18e 2097152 2a3280
=Patch_is_partly_behind#882244d1 738c4209 262144 136280
=Patch_swept#3a5a6bb0 1adf4a9c 1048576 000280585b01b8a68081eb80000280585b0110bd80000101ba8a8075c2802a32011294801b7401151701f423801b5f65000180a1fe801b5f64000180585b80000080
=Patch_tight_bounds#9055561d 406e0ea5 131072 bb34801b7482794f801b74825f4e801b7481a3b881000180bb347e00010110dd800001801b74805cbb8000018000010110dd800001801b7487e04086654b80bb3480bb3480000080
=Patch_to_body#e5e52eef 209e2162 256 8bd5801b748cbb348c1b748e00018c1b7493d0039310dd8d00018df0800110dd8d00018d000101c6418d36bf8d2a3280
=cuts_for#8f3e60d0 dbd67fed 256 585b801b74820001801b7489a95d891b748bc64189bb3489bb34800001801b7485ad8484cb1084121601bb3401bb3484585b801b74831b74827d9780000180000282000101bb34822a3280
@./src/performance
=Performance_frame#8609a018 4f99c18e 16384 2a3280
=Performance_run_to#2752dfb0 265026c2 16384 d0788043af748b3080000180000179375a801b7484c641832a3280
=add_motor_caption#aa743218 ff85ad77 65536 10dd8019f87f000177cb107f1b747700017700010100017710dd7ff0807fee0076a7bc7f00057f000177585b7f00017700007f00000100007b
@./src/player
=play#e614cb6c d9344080 4 9718801b749acd339a745e0165fe0110dd014ee301000101abc3010001010000012a3201000001abc39a00019acb109aa1bd01000201cdcb017d97010002010002010001010001011b7401b74501000001bb349a000001000080
=print#d937ff37 226fa55c 16384 abc380000080000001
@./src/recall
=Recall_find#fba7d3e4 752cd6bc 4096 0002800001801b748600028600028400007dbb348600007e00007a
=Recall_keep#b2d91b88 59657149 2048 00028000017b1b748000017f000080
@./src/rig
=Rig_find_hiding#c2033453 d932e0f7 512 174f80988c791b74839041839718791b748275c282000182bb34820001791b748310df83000079000080
=Rig_framed_sweep#aede6ea3 49d8b835 1048576 dc0d80
=Rig_may_cover#80ddfc1c f81b6350 512 174f80a311791b7488bb34880001791b7488a3b888a3b88888f28800017b000288000183bb3488000079000080
=Rig_new#8a89bab1 e9bbb999 8 433f80ee0080cb108c1b748cbb348c000180a140802b1f80c0748016ba801b748a22738a0001801b748cf5788c00018c000101bb348c10dd800001800001011b7401c641010001010001801b748ca3b88c1b748c000001bb348c585b801b748cc6418c585b801b748cc6418cc91a80ee0080cb108c1b748cbb348c000180a140802b1f80c0748016ba801b748a22738a0001801b748cf5788c00018c000101bb348c10dd800001800001011b7401abc301585b01585b01bb3401000101837f802b1f80c0748030fd802a32012a32012a32012a32012a32012a32012a32012a32012a3201
=Rig_piece_count#e61eac0f 00000000 16384 000080
=Rig_reach#60a60fbe cbb3154d 262144 cacd80
=Rig_sweep#5b883d86 3c3980c7 2048 ce7f80
=Rig_swept#561f5091 403c98a3 1048576 1b748000017fccdb7df0807d9d4d7dcb10011b74010001011b7401cb1001d029018cd101090301bb340100010100010100017d00017d80e180
=check_tables#2fd01f5c f3c6e982 512 0001801b7484a1868300028310dd7bbb3483000001000080
=drop_gaps#6b0515e5 58a7feb2 8 0001801b748c174f8c585b8cbb348c000080
=find_neighbors#d288ded9 7ad9e1d0 8 585b801b748cbb348c837f802b1f80c0748016ba801b748a22738a0001801b748cf5788c00018c000101bb348c0000802a32012a32012a3201
=pairs_in_reach#3faad5d0 06ebebb0 8 0001801b748cbb348c1b74993e809900018cbb3499bb348c000080
=worker#8a89bab1 2e568b80 512 07ff80cb10800ad6801b7482bcc3801b74800001800001010000802a32012a3201
=worker#8a89bab1 45ae1fa6 512 07ff80cb10800001801b7482bcc3800000802a32012a3201
=worker#8a89bab1 a5f34a9b 512 07ff80cb10800ad6801b748212e380585b7e585b7ebb34801b74800001800001010000802a32012a3201
=worker#d288ded9 45ae1fa6 512 07ff80cb10800001801b7482bcc3800000802a32012a3201
@./src/schedule
=Draft_new#36561635 f6e11941 16384 0001801b748931b489585b801b748910dd896b1e87bb34890001801b7489eddc89000080
=Draft_timetable#ebd6a691 8d6f4fed 8192 0001801b7488e08e88abc380000101cb1080585b010001801b7484000283000101000283cdcb017d978300028300017dbb348300018010dd80000180000080
=Jobs_first_fit#e7015257 226fa55c 8192 abc380000080000001
=Jobs_fit#99b9e20f 85b8351b 16384 1b7480000001585b801b748a73898a00017f1b748af0808a00017f1b748a10dd877d977f00018700028a00018900018700018a1b748d00018ba3b89239de920001880001921b5f921b74960a5d95000195000295000195bb3495000292000183bb348b1b748a00018600018910dd8a9662891b748ad732877641861b74895dc987acb486bb3487000189cb108700006d1b7487f0808700017c10dd875369871b74889e6584acb484eddc841bd48700017c10dd87bb348700018a00007c12167f00000100007f
=Jobs_new#1b8056b4 7ee66bba 8192 0001801b74888d2688dbd3881e70820001881b748ceddc8bbb3488585b801b7487ee5687585b801b7488bb3488585b801b74881b6d880001801b748729b1870001801b7487904187000080
=Timetable_cues_from#6a34c8dc 4d246000 4096 0001801b7484eddc83000080
@./src/script
=Reader_add_row#244ff222 c6bae2c0 32768 10dd80e5c38000017454c880e76b8000007f10dd7d1b747d57ce7d00010100027d46ba7d34507d57ce7d00010100027dc6417dbb346a0001011b747d2a320100007d2a3201
=Reader_begin_piece#2ce35815 c835c921 512 10dd802a3201abc380000280abc380e2150130fd80000001
=Reader_begin_scene#d1d335c9 30c9b139 4096 abc3801b7480f0808000016d1b7480725d6d000080000001
=Reader_begin_section#83fba19a 70762b0b 8192 abc380abc3802a3280000001000001
=Reader_check_printable#54fafec8 2d913377 8192 ee12802a3201000080
=Reader_end_section#15dfbb57 7359a892 8192 10dd802a320110dd80abc379c06d7942c90100007942c901000080
=Reader_give#38de0652 c92a6a01 4096 abc380e215012a3280
=Reader_motor#0b47ecf8 2ab8db30 128 585b801b7482000282000180bb348000010110dd8000018000010110dd800000802a3201
=Reader_notch#5259a62e ef3c84cd 65536 abc3804bc680000080000001abc36a00006ad90c01
=Reader_number#e50143cf 08ab9943 65536 abc380cb1080cb10800000801feb01
=Reader_read_line#ec521438 1a4868ed 131072 a9c8800001800002803e807c1b7401cb10012e1601253e0100027c00017c00017f10dd8082517c00007c000001abc37f585b6600017f00017f0001831b748410dd8410dd8210dd8210dd82253e82000284bb348110dd8300017f54c882bb34801b748310dd8210dd8110dd8110dd81253e8100028200017bbb348100017fbb34808644815a6480bb34799def8010dd0110dd0110dd01253e01000280000180bb3401000179abc379bb347900016c00018210dd8310dd82825171000071000001bb3482abc37f00007f000001
=Reader_read_piece_line#9de2acd7 17caabdf 1024 10dd8000027dabc37de8de7d8ef67d8ef67d00017d00000100000100000100000110dd7e00027eabc37cabc37c00017c00000100000110dd7c00027babc379abc37900017900000100000110dd7b000278abc375abc37500017500000100000110dd7b000277abc375e8de75000175000001000001cb107a00027aabc3780001781b747babc37a00017a00010110dd7abb347a00010100017810dd7816ec781b747c1b747b585b7b5c250100027b00017abb347b00017800000100000110dd7900027716ec7710dd77000275678375abc3752a3201abc37553657577b47500000100000100000110dd75000275abc37516ec7500017700017900017a00017b00017b00017c00017e0000800000012a3201
=Reader_read_scene_line#e4d7f6ca df8a190e 65536 10dd80000276abc366e8de6600016600000100000110dd80000276abc376e8de7600017600000100000110dd80000280abc3809e6580e215018d2680456b80000180000080000001e215012a3201
=Reader_read_setting#ef0bed8b a10d7537 64 10dd80000280abc379abc379abc379585b7900000100000100000110dd80000274abc374abc37400017400000100000110dd80000280678380a3b8802a3201abc380585b800001800000802a32010000012a3201
=Reader_read_words#bf95c401 5e162915 65536 10dd8010dd8000027aabc372000172000001cb1080000280825179000179000001000480abc36c00016c000001abc374000174000001abc380000180000180000180000180000080000001000001
=Reader_set_travel#2d913f10 7271ea48 512 abc380901080000001
@./src/search
=Search_expand#25ccdc76 1a587382 262144 7641801b7483c6418210dd8000017f1b74830001821b74854765843e8083000183bb3484bb348200017f00017d1b747f174f7eb29d7a000101f3917a537e71a3a80100017a10dd7aa3a87100017a00017abb347ede157d8d267d000101f3917d537e7aa3a87500017d10dd7da3a87a00017d00017d174f7dabc374000171585b7d0001801b7485abc38400018324b484d58185c6d4843e808200018202ba82585b821b74831b7482bb34801b748210dd80bb347fa3b882174f824e74820002829e658100017af39181537e72a3a86e000181b8748110dd8100017ff39180537e73ffa96e000180b87480f080810001820001821b7483bb34800001821b7485174f8478447e000101f3917e537e73a3a85d00017e00027e10dd013e8001585b01000101d7827eb25b7e00017e10dd7e70c87310dd013e8001585b01000101d7827367e57300010100017300017ebb347ebb3484de1582c1bb82000101f39182537e7da3a87800018200028210dd803e8079585b7f000180d78281b25b8200018210dd8270c87d10dd013e8001585b01000101d7827d67e57d00010100017d000182bb34820001821b74853f7e8410dd82bb017f0db682585b70f080823e8084cb10839c2783bb3484000280585b730001801b7483c64182000080
=Search_grow_slots#5f82bc2f b451f7d8 1024 4cb0801b748f20c18fd5818f02ba871d618f000080
=Search_is_same#0c3b2148 c474c637 524288 a95d801b748110dd81000180bb347f00017710dd8000018000017710dd8060f2807d26800001801b74838d2682bb3482000101000180000080000001
=Search_moves_to#4ff54081 2a40d8b8 32768 0001801b7484988c83dbd3801b7482227380000080
=Search_note_pairs#181b60b4 56ef4482 131072 f368801b748300028210dd820001807d978010dd8200018010dd800001807d970110dd8000010110dd800001807d970110dd80000101000280cdcb017d978000018000028200028100017e000181c64182c7c680
=Search_run#e209acfc ae644a83 32768 bffb80abc387174f870002872a32801b748700006c585b87000187000070
=exposed_count#0b7c502f 593bfe03 262144 cb8880000280585b0124db8030fd7f00017c1b747c3e807b00017bbb340100017910dd7c00017b00017910dd7c43af799f8c7c585b01194f7c
=secret_obstacles#5839c243 eb032db6 262144 50c98000007610dd803e808043af72eaeb80
@./src/show
=Act_is_on_time#3608cbe4 4c41a56f 4096 a3b8803e80800000011b748094298000000110dd8000007f10dd7d30517d00027d0000019daa7d
=Show_act_at#8378aad3 84568c9e 256 0001801b74868ea286377684000186000080
=Show_ticks#2946eeb5 a31812f1 16384 901080
=advance#72f0bbcb f43a396e 16384 cb1080704480000080000001000001
=find_overlap#d81ca50b ae04de58 4096 7068801b748bd5818a3e8087bb348a00028000008000016d1b7479abc379000001bb347900006d
=is_sound#74ad9f27 8e1ed243 4096 aaa2801b74800001803e8080d15a807044802a3280000001000001000001
=notches_before#201eb2e7 6968cb44 16384 326980
=plan#5283a1c7 9b011dff 8 0001801b7493abc393000001bb34937c3280cb1080cb1080baff801b7401a0d001dbd3019e4a801b748cbb348c6f4e802b1f80c07480cb10802b1f80c07480585b801b748c10dd8c000101bb348c00018010dd800001801b74930001931b749aeddc9a416d932a32800000012a32012a32012a32012a32012a32012a3201
=plan_act#1e1041ea a7485847 4096 6b8a80b2a980000001
=start_act#2bae929c cad7507a 8192 a11280
=worker#5283a1c7 ad5da3f4 512 f7fe80cb1080585b801b748712e386bb348600010100018010dd80000180cb10011b74014e14010001012a32010001010000802a32012a3201
=worker#61323605 fc01859e 2048 2598801b74843e8083bb3483000001000080
@./src/stage
=Stage_allows#46239d3c eaec26ae 2097152 988c801b7481ee2f7ceebb7aeebb7914d27c00026e0001011b746e9c276b77b46d1b747c0001797ee37c12167c000174bb347b000180000280000074174f8001c77c00017f3a6080
=Stage_blocker#d9f32bd5 e235bf21 131072 988c801b7484cb6b83909d7fcdd77200018300028300010100018010dd80000101000180000080
=Stage_blocker_count#ad43addf 80f3fd36 524288 988c801b7484ee2f83eebb82eebb8014d28300027b0001011b747b9c277977b4791b748300017f7ee383121683bb347fbb3483000080
=Stage_has_room#600c1bcf 830a4538 131072 9f8c80000001000080
=Stage_hidden_steps#95007b4d 4672a7fe 8192 585b801b74833c3b8101c7810001010002817a9381000080
=Stage_in_view#28026199 193bc9e9 1048576 3e80802a3273abe4801b74862c928510dd8310dd809f8c83585b0174e583bb3485000080
=Stage_is_blocked#25cc22f8 2f671a1d 131072 1a7080
=Stage_is_curtain_closed#e29c3e24 9c36ef9e 1048576 3c8880
=Stage_is_set_as#bdc7f394 b4a98213 4096 0001801b748bc6418a000080
=Stage_make#f13bbccb bb5a7a48 2097152 ccdb80f0807e9d4d80cb10771b74770001761b7475cb1075d029738cd173090301bb34010001010001750001802a3280
=Stage_new#f5fd7132 b4a98213 16384 0001801b748bc6418a000080
=Stage_notch#ef7d4305 3c3980c7 16384 ce7f80
=Stage_stand#003d514f 61117911 8388608 54dc80
@./src/table
=Table_add_row#dca33b9e a4035ee2 16384 10dd8000007e00017e1b7481146a802ddc7e1b7481962e801b747ec06d7ecb107b00017b585b0100017b00017d00007e
=Table_blocking_runs#912ff161 b5de19d9 128 3d0c801b748bcb108b1b748b00018b00018070f68b1b748b00018b0001803e808b21a58af2ca8c1b748a000182c7ea8a76a18a1b74890001898e8e8a1b748a000187e6ee8a000182cb108a000182244e8acb108a000182cb108a000189244e861bbf8a000182c7ea8a76a18a1b74890001898e8e8a1b748a000187e6ee8a000183cb108a000182244e8acb108a000182cb108a000189244e8706138aa3b890362590909d8e70798e00018e00029000018e000190bb348abb348b000080
=Table_clearance#20b46c72 0a8926d3 262144 0002800c0c80e5737ee5737df6a480b1747f2b2b7ce1738000007f39fd7c585b791b74831b7483bb34811b7483f080819d4d83cb107e1b747d00017d1b747acb107ad029708cd17a090301bb340100010100017a000183f0e483eebb81eebb8114d28300027e0001011b747e9c277d77b47b1b748200017c7ee382d15a83724b8000018044e780bb3483000079
=Table_is_alike#dc9cb9b1 e0254a1c 8192 10dd8010dd7f1b747e000101c7ea7e1b747e000101c7ea7e00007e00007e
=Table_is_for#8ffc1c45 ac2d1fc5 1024 10dd80a3b8785f80780000010001781b74873e80871b7484909d84000001d8a384909d84cdd784000101000284d8a384909d84c70484000101000184000284bb3487000001000078000080
=Table_room_ahead#c6698845 d7e02f56 1048576 af2080000101c7ea80ccb680
=Table_room_behind#261c9117 1bb211c5 524288 9dbc80000101c7ea80d16480
=Table_search_aside#bdef9703 adfe019b 131072 000180cb10879d4d871b74871b5f01000187a84687eebb85eebb8514d2870002860001011b74869c278477b4841b748400017a7ee3841216871b7487bb3487000080000075
=Table_shifting#0ef34d57 4282b2f3 1024 585b801b748247b580702780000101c7ea8046c080
=Table_transposed#3cda8a09 8995d0bc 128 ba8a801b748e00018e1b749010dd8fbb348ec6418e000080
@./src/theater
=Layer_width#6e478468 e6f0ec4d 512 10dd800001010001801b748c00028c00028ccdcb017d978c00028c00028bbb348c00018010dd80000080000001
=Piece_add_notch_name#6a44a73b e1cc6e17 262144 0001801b748010dd7a000079bb34772a3280
=Piece_height#1543ede5 744f5cfe 1024 0001801b7482bb348010dd80000173cb1080585b010001801b7482000280000101000280cdcb017d9780000280000101bb348000018010dd80000180000080
=Piece_notch_count#d1fdf2f8 9419c588 2097152 00058000005f10dd800001800001741b7480f0807a00017ff9e580000078000001
=Piece_thickness#3163924a 4d246000 128 0001801b7482eddc81000080
=Piece_width#4443c864 c26ce919 128 0001801b7482c6418110dd80000101cb1080585b010001801b7482000281000101000281cdcb017d9781000281000101bb348100018010dd80000180000080
@./src/tidy
=join_ends#679517ac 5be7f463 16384 5dbd80f0807e9d4d80cb107a1b747a00017a1b7472cb1072d029728cd101090301bb3401000101000172000180585b801b748a988c8a1b748d10dd8cee2f81eebb7feebb7f14d28100027e00017d1b74799c277977b46d1b748000017c7ee3809fea8100018c00028c000180bb348c00018a00028a174f8a01c77f00018a00018a00028abb3480c6418a82518010dd7c2a326c00007c00017fcb108510dd7b000101f3917b537e77a3a87300017b10dd7bdbfa7b3e807b00017b10dd7b3fc1777758673e806700010100017700017b00017b10dd8510dd85988c851b748910dd88ee2f7feebb7deebb7c14d27f0002780001011b74789c277877b4011b747e00017b7ee37e9fea7f00018800028800017ebb3488000185000285174f8501c7780001850001850002852a327fc64185
=joined#f15f16f6 71b8dc8c 8192 0001800001811b748abb348a1b749610dd96000182bb349600018910dd8acaa28291897e9dac7ecdcb7e00000100017ec6418a00018a10dd81000080
=undo#3f35984e 221c0a40 32768 0001801b748977b489000080
@./src/turning
=Turn_is_over#0816feb7 81d21099 8192 1f1a801b7401186101cb10801b7480186180cb1080cb1080000180000101585b0110dd80867c801b7401186101cb10801b7480186180cb1080cb1080000180000101585b0110dd80e8aa801b74844686831b7401186101cb10831b7483186183cb1083cb1083000183000101585b0110dd83867c831b7401186101cb10831b7483186183cb1083cb1083000183000101585b0110dd83e8aa831b74867660851b7401186101cb10851b7485186185cb1085cb1085000185000101585b0110dd8544bf851b7401186101cb10851b7485186185cb1085cb1085000185000101585b0110dd85000185cb108668c5861b7401186101cb10861b7486186186cb1086cb1086000186000101585b0110dd8644bf861b7401186101cb10861b7486186186cb1086cb1086000186000101585b0110dd86000186cb1087515a8710dd8710dd8100017a0001871b7487bb34831b7486bb3481000001000001bb3485000001000001bb3483000001000001000080000001000001
=Turntable_runs_under#5d8b7a78 d0eebc01 524288 cdcb801b7482ca4f811b7401186101cb10811b7481186181cb1081cb1081000181000101585b0110dd81594e811b7401186101cb10811b7481186181cb1081cb1081000181000101585b0110dd81000181cb10843e5d840001820001821b74840001810001820213840001820001821b748400018100018234508400018400010144bf841b7401186101cb10841b7484186184cb1084cb1084000184000101585b0110dd84be1e8400018400010144bf841b7401186101cb10841b7484186184cb1084cb1084000184000101585b0110dd84f0e8840001820001821b74840001810001820213840001820001821b748400018100018234508400018400016a44bf841b7401186101cb10841b7484186184cb1084cb1084000184000101585b0110dd84be1e8400018400016a44bf841b7401186101cb10841b7484186184cb1084cb1084000184000101585b0110dd841b74848df8846e6984cb1081cb1081ca77810001820001840001841b74843e8073d4456dcb106ccb106cca776c00016900016dbb34731b74843e80701be56bcb106bcb106bca776b00010100016bbb34701b7484bb3483000001000001000001000001bb3481000001000001000080
=Turntable_samples#896ae452 5de41866 131072 ef69802a327e834b7e1b7401186101cb107e1b747e18617ecb107ecb107e00017e000101585b0110dd7e99007e1b7481eb8a8000007e000001
=Turntable_sized#c286ab80 6ab36000 128 0477801b7401186101cb10801b7480186180cb1080cb1080000180000101585b0110dd801749801b7401186101cb10801b7480186180cb1080cb1080000180000101585b0110dd803140801b7401186101cb10801b7480186180cb1080cb1080000180000101585b0110dd8026c680000001000001000001
=Turntable_stack#5717431e 8860b92e 131072 bfe8801b7483a95d821b74870001871b7489533487377679000187cb10871b7487a3b8873e80879a228500016ccb1085000177244e85cb1085000101cb1085000185244e774e8585238e851b74850001858e8e851b7485000101637d85035a87988c861b7489109e89bb34870001821b7489267a89a4ad822a3280
=Turntable_turn#dba35a8c 62aef67a 262144 30fd80
=angle#d29240b8 cd382e6f 262144 dce680
=blocks_of#e9eb36ed 4302c6ca 32 585b801b7483a95d811b74843e8082585b828c517628da7a2a0b79000176bb3482bb348143af801b7484f57883000183bb3483000080
=inverse#8637f13c 4d378190 2097152 10dd8000006599fa80
=pose_bodies#a765453e 24796e0b 32 412e801b7499c641994402802b1f80c074802a32802a32012a32012a3201
=worker#a765453e ef452140 2048 b49e801b748d43af8d1b7492c641914e148dc6418d2a3201000080
@./src/view
=Artwork_new#2e0547ca 815ef58b 4 0001801b749027899010dd8067457d2a3280
=View_draw#faae2794 5367cfcd 16384 abc38010dd7e30fd7e0000012a327e
=View_printed#fb9d5806 d289a101 16384 10dd8000007e2a327e
@./src/waits
=needed_covers#652dbe80 c4cbc79f 8192 585b801b7481988c811b748a2c928a0001861b748e10dd8e000186bb348e000181a3b8869f8c82585b0118df8275c282000080bb348abb347f000001
=of#a7f53d05 14748ba0 8192 95b8801b7488d07888585b80988c881b748c988c8bcb108cabc389000186000189bb348b0001881b748d10dd8d585b80a3b88d1b748d000181bb348dbb348d0002883e8081585b801b7483d07882585b7fbb3482000180c64188000080
=until_stopped#cbacd1fb 6eb9bcd5 16384 6b1e80
@random/random
=Rng_below#d159bb61 62adea8f 8192 50e180cb108097ab011b7401cb1001567901ae92013f5280
=Rng_float#71634827 d217d169 8192 88b580
=Rng_next#03f6e91c d55b39b0 16384 04ae80
=Rng_shuffle#39fc3e7a f5facf2f 128 0001801b748c51008c000080
@std/cli
=In_add_steps#15fedfc6 5f6184b0 8 0001801b74891b7489585b895c2501000289000487000186abc3840002841b7482f08082000101000182000184000001abc380000280000101000180000187000001000001bb3489000080
=Row_entry#54037e07 b00bc958 256 3e80802a327e585b7e1b7480bb347e3e807e00017e00010100027e585b7e00007e
=Row_is_command#a2762d28 543a6c60 256 10dd80253e7f000080
=options_in_scope#9c18a0be 28a775e9 32 0001801b74823e8082585b8100017f000282000180bb348100010110dd800001800001010001801b7486c641862a3280
@std/cli_syntax
=scope_of#5d7ef603 deac5313 32 000180cb108310dd83cb10811b748110dd810001810002830001811b748710dd870002850001821b7484bb348210dd82000101000182bb34871b7483bb3481000080
@std/hint
=cold_path#9b73da66 00000000 32768 000080
=no_inline#bdc64ade 00000000 262144 000080
@std/io
=Printer_add_when_full#ee891a5f f6e1ac33 16384 abc3806a9080abc380000180000001000080000001
=Printer_flush#1e789cd6 587dfd9a 65536 abc38010dd0100010110dd8010dd8030fd01000080
=Reader_each_line#8fd762ed 312108df 8 000180abc39b00019b00018700019b10dd9bcb10871be587f08001abc38700018700010110dd871b7487abc387000187000101bb3487000181000101ba6a9b000180303e9b000201b63a01585b01585b0100029ba83b9b00019b10dd9b10dd9babc39babc380000101000180000180abc39b000101abc39b00019b00017c00019babc39b10dd9babc39b00019b00010100019b00019b43af0110dd9bbb349b04ab012a328004ab01
=Reader_fill_slow#3e10b114 c6f3799b 128 00028042c97554c880bb348010dd801b747b0001010001801b7482abc38010dd80bb3480000001000080
=Reader_position#c9986f33 c2258c71 131072 97f880
=Reader_read_chunk#5af0557d c4786cd3 128 abc38030fd01000280cb1080000001ae92801b7480abc380f62f80a8ff7ffcdf8082510110dd01bb340110dd0100010100010130fd0130fd01
=next#6daa90de 8043b997 128 10dd8010dd807b81801030801b74790001799a5580cb1080cec48000018000010100010100010100010100000100010110dd808611800001803e800100010100010110dd0110dd013e800100010110dd01000101000101000101000101cb1001cb1001cec40100010100010100010100010100010100000100010110dd0100010100010110dd800000800000019fbd01000001000001000001000001000001000001000001
=with_stdout#0f9ca7f4 56735fc4 16384 93a280abc380000180000101c6417410dd8000018000010110dd8000018000010110dd80abc380000080000001000001
@std/parallel
=zeros#36e59aa0 b4a98213 8 0001801b748cc6418c000080
=zeros#de657585 b4a98213 8 0001801b748cc6418c000080
@std/prelude
=Bytes_find#318fd9d7 304e1fde 131072 1b74801b747d10dd69000168ee00667fbb7d00017d1b748510dd8538b962e04085cad97d00017da8bc6271fc62ae926200017dbb34811b748910dd8938b97ee040895f7b8131057ef5787f000177bc7f7f70277600017600016d000080
=Bytes_find_by_lanes#c5cb509b 203b18ad 32 10dd80000001c78a8000000110dd80909d80abc30110dd01cb10011b740110dd013116016a690100010110dd016a6901000101000201000001000001bfb480bb3401cb1080585b7eef2a7e5da07e1b748492fc8438b901e04084f0807e1b748492fc8438b901e0408462bd7e1b748492fc8438b901e04084f0807e1b748492fc8438b901e04084b7157ecb10010001011b740192fc0138b901e04001f080011b740192fc0138b901e0400162bd0100010100017ea83b80a3b880fa757e34507e10dd7e31167e6a697e00010110dd016a690100010100027ecb107ecb100100010100020110dd7e00017e9a620100017e10dd8000017e10dd7e00017eabc301000101000101000080
=Bytes_find_in#3f42f744 dd8dc734 8192 1b74801b748010dd7e00016fee007e7fbb7e0001801b7488b75d88000188000101cfde8838b983e04088cad980000171a8bc8071fc01ae9280000180bb34011b7401b75d01000101000101cfde0138b901e040015f7b01310501f57801000101bc7f01702701000101000101000080
=Bytes_find_last#6553af4b 5760d688 32 1b74801b748010dd01000101ee000154c0800001801b748810dd8838b901e04088cad980000180190f01f0800171fc01cb100100010100010110dd8010dd01000001000001000080f08001bb34011b740110dd0138b901e040015f7b0156e60100000100000110dd010000011b7401725d01c42101000101
=Bytes_int_by_words#b349f68d 1361bb06 256 303e80cb100186c80100010161ab0110dd011b7401503f0100010161ab0110dd0100010100010110dd0181c201000101000101503f0100010161ab0110dd0100010100010110dd010b600100010100010110dd01000101000001cb1080cb107c00027ce6817c00010161ab7c10dd7c00017c000001cb107f33ef7f1b747f1b747f00010159407f10dd7fc93b7f000180cb1080909d80c93b8000010110dd8000018000010110dd80e76b80000080000001000001000001
=Bytes_is_utf#36479d57 28170a05 131072 abc3800000802a3201
=Bytes_parse_any_digits#a853157b 0b24ce05 64 10dd800000010001801b74867c1385c93b841b748527898382188500018500010110dd851b7485bc938575a10100000132d801bb3485000001000080
=Bytes_quick_int#93b3fae6 a5684235 131072 10dd801b748000006acb108033ef801b74801b748000016e59408010dd803f52802a326f
=Bytes_span#d5b3fbc9 3cd1e861 8192 1b74801b747710dd69000101ee00697fbb770001771b7480b75d7f00017f000101cfde7f38b901e0407fcad977000177a8bc0171fc01ae9201000177bb34831b748cb75d8b00018b000101cfde8b38b901e0408b5f7b83310501f57883000180bc7f8370277900010100017910dd8000010100018010dd80662b800000802a3201
=Bytes_strip_suffix#ee20b2ae 553a35ed 262144 cb1080f0808000028042c97e00007e
=Bytes_utf#caf78742 65965512 131072 3e8080000080000001
=Chars_all#e0ffdfbb 0628ae9c 8192 000180abc385cb1084cb1084cb1084cb100110dd8410dd8410dd84cb1084cb1001cb1084cb1001cb1084cdcb010001840001840001848e5284000001000080
=F64_cos#d6c9c0b3 fa6cbc72 262144 000280a9e48000028000017a000280a9e48000028072ef01565001852001746480d94080a2e87e5b577e035a8000017e51e57e000080
=F64_hypot#afaec856 fa103f4b 128 9ec0801b74801b748000018028da805a9b80546680000001000080
=F64_sin#1d267d0f fa6cbc72 262144 000280a9e48000028000017a000280a9e48000028072ef01565001852001746480d94080a2e87e5b577e035a8000017e51e57e000080
=Heap_clear#acaaf882 00000000 32768 000080
=Heap_pop_value#a339ef8a 816a1d2e 262144 1b7480f0808000016910dd8010dd80000079000180f4b385b9318400016e1b748410dd837d9782000183000184278984f4b380bc937a0001801b74815fdb8100016d1b748110dd807d977c00018000018100028100017d000080000069
=Heap_push_value#0f27a528 4ee05454 524288 f080801b74825fdb820001701b748210dd7f7d977b00017f000182000282000180000080
=Heap_push_value#c885e718 4ee05454 32768 f080801b74805fdb010001011b740110dd017d9701000101000101000201000101000080
=Int_ilog#9ca84a9e b5b46cba 65536 9fb080
=Int_max_value#405fece4 00000000 32768 000080
=Int_with_commas#a9b94783 62aef67a 4096 30fd80
=Int_with_noun#f0aa4567 3cc6868c 4096 10dd8004ba0110dd80e21501e21580
=List_filled_with_copies#76615e60 320fb825 8 0001801b7493bb3493000080
=List_followed_by#50c4b6f5 00000000 1024 000080
=List_shrink_to_fit#2c2cea0f 00000000 131072 000080
=List_shrink_to_fit#b4b08d3b 00000000 131072 000080
=List_shrink_to_fit#c60b85db 00000000 131072 000080
=Map_clear#74f88bae 5c146f1a 32768 1b74801b746a64526a00016a00028000006a000080
=Map_clear#e0e884d8 5c146f1a 8192 1b74801b746c64526c00016c00028000006c000080
=Map_find#014faa82 eb2b450b 128 1b74800001011b740110dd01000101bb340100010100000178a58010dd80585b8043af01000180abc301585b0143af0178a501abc30100010100010100000124e780cad97bc93b7b000101a3b87f00017400017f00048000007b00007f825174000101000174000074000001
=Map_find#10655ba3 8c3a0502 524288 1b748000016d1b7471000271000166bb347100016c00006d78a58010dd80585b8043af01000180abc301585b0143af0178a501abc30100010100010100000124e780d2607fc93b7f000101a3b87e00017200017e00048000007f00007e82517200016f000170000072000001
=Map_find#2c70ec93 eb2b450b 16384 1b74800001801b748110dd81000180bb347e00017900008078a57810dd78585b7843af01000178abc301585b0143af0178a501abc30100010100010100000124e778cad977c93b77000101a3b875000101000175000478000077000075825101000101000101000001000001
=Map_find#45acec47 8c3a0502 8192 1b74800001801b748100027d000178bb347c00018000008078a57410dd74585b7443af01000174abc301585b0143af0178a501abc30100010100010100000124e774d2606cc93b6c000101a3b87400010100017400047400006c000074825101000101000101000001000001
=Map_find#547bcaad d5a099e4 262144 1b748000016e1b74723e807200016abb347100016d00006e78a58010dd80585b8043af01000180abc301585b0143af0178a501abc30100010100010100000124e780599b7ec93b7e000101a3b87e00017200017e00048000007e00007e825172000163000172000072000001
=Map_find#643cedb4 d5a099e4 128 1b748000017e1b74813e807f000173bb347f00017e00007e78a57e10dd7e585b7e43af0100017eabc301585b0143af0178a501abc30100010100010100000124e77e599b7bc93b7b000101a3b87c00010100017c00047e00007b00007c825101000101000101000001000001
=Map_find#966b9e02 d5a099e4 128 1b748000017c1b747f3e807f00017abb347e00017900007c78a57f10dd7f585b7f43af0100017fabc301585b0143af0178a501abc30100010100010100000124e77f599b7fc93b7f000101a3b87a00010100017a00047f00007f00007a825101000101000101000001000001
=Map_find#d7c2cc5b 8c3a0502 65536 1b748000016e1b747100027100016dbb347000016c00006e78a58010dd80585b8043af01000180abc301585b0143af0178a501abc30100010100010100000124e780d26080c93b80000101a3b87200016e00017200048000008000007282516e00016e00016300006e000001
=Map_find_room_by_probing#0849ecd1 83fbf4f0 2048 0f7880585b7c78a580585b8043af014a6d8078a57546ba75000075abc380abc301585b0143af01585b010004800000010000802a3201000001
=Map_find_room_by_probing#45941139 83fbf4f0 2048 0f7880585b7b78a580585b8043af014a6d8078a57546ba75000075abc380abc301585b0143af01585b010004800000010000802a3201000001
=Map_keys#db9e863a 320fb825 512 0001801b7484bb3483000080
=Map_probe#8d54a152 ecea4d65 4096 43af801b7480aad68078a5800001011030801b7480000080000001599b6f3f526f3f7e01000001
=Map_probe#c19300c3 ff391fb3 128 43af801b7480aad68078a57a00010110307a1b747a00007a000001d260803f52803f7e01000001
=Map_probe#d40c9df5 ff391fb3 8192 43af801b7480aad68078a57f00010110307f1b747f00007f000001d2607d3f527d3f7e01000001
=Map_put#019df4fe abdf936e 131072 cb10802a32011b748000016f1b74743e8073000101bb347300016f10dd6f0001011b746f00016f78a58010dd80585b8043af0124e780599b01c93b01000101a3b88000017400018010dd8000010110dd801b7480000201c45380645201000280000180a38f740001010001740005800001018cf58000bd74000180000080000001000001
=Map_put#61e8ca56 abdf936e 128 cb10802a32011b748000017f1b74813e8080000101bb348000017f10dd7f0001011b747f00017f78a57d10dd7d585b7d43af0124e77d599b01c93b01000101a3b87d00010100017d10dd7d00010110dd7d1b747d000201c4537d64520100027d00017da38f760001010001760005800001018cf57d00bd76000180000080000001000001
=Map_put#7bbe3691 cbac47ef 2048 cb10802a32011b748000017e1b748010dd7e000173bb347e00017e10dd7e0001731b747e00017e78a57e10dd7e585b7e43af0124e77ecad97ec93b7e000101a3b87a00010100017a10dd7e00017e10dd7a1b747a000201c4537a64520100027a00017aa38f7100010100017100058000017e8cf57a00bd7100017e000080000001000001
=Map_put#ccc4953c ab9f33e2 131072 cb10802a32011b748000016f1b7474000273000101bb347300016f10dd6f0001011b746f00016f78a58010dd80585b8043af0124e780d26001c93b01000101a3b88000017200018010dd8000010110dd801b7480000201c45380645201000280000180a38f730001010001730005800001018cf58000bd73000180000080000001000001
=Map_put#f6a83158 ab9f33e2 4096 cb10802a32011b74800001801b748100027d000101bb347d00018010dd800001011b748000018078a57410dd74585b7443af0124e774d26001c93b01000101a3b87400010100017410dd7400010110dd741b7474000201c45374645201000274000174a38f6e00010100016e0005800001018cf57400bd6e000180000080000001000001
=Map_set#5006a091 ab9f33e2 512 cb10802a32011b748000017b1b747f00027e000101bb347e00017b10dd7b0001011b747b00017b78a57f10dd7f585b7f43af0124e77fd26001c93b01000101a3b87f00017100017f10dd7f00010110dd7f1b747f000201c4537f64520100027f00017fa38f770001010001770005800001018cf57f00bd77000180000080000001000001
=Map_set#8eeed642 cbac47ef 64 cb10802a32011b748000017f1b748310dd83000101bb348300017f10dd7f0001011b747f00017e78a57d10dd7d585b7d43af0124e77dcad901c93b01000101a3b87d00010100017d10dd7d00010110dd7d1b747d000201c4537d64520100027d00017da38f790001010001790005800001018cf57d00bd79000180000080000001000001
=QuickHasher__visit_items_for_Hasher#4ffdd016 c7b0e752 1048576 9e688055c50165e501000101331480779b80779b01ec85801b748055c50165e501bc93011b74011b7401011e0155c50165e501000101331401779b01779b0160e101bb3401bb3401b27a801b74849e688355c58065e580000180331483779b80779b8260e183000080
=Set_add#24a23de4 28170a05 262144 abc38000007e2a327e
=Set_add#94902922 28170a05 16384 abc3800000802a3279
=Set_add#a946ac48 28170a05 4096 abc3800000012a3280
=Set_add#c8e3a52b 28170a05 131072 abc3800000012a3280
=Set_clear#2d246c0e 4f99c18e 32768 2a3280
=Set_clear#90ecee49 4f99c18e 8192 2a3280
=Set_extend#8592823e b4a98213 8192 0001801b7483c64182000080
=Set_of#edff9de6 da261cfa 128 43af801b74883e808710dd84c8c480bb3487000080
=Set_put#080277aa 738c4209 131072 136280
=Set_put#413eab12 738c4209 2048 136280
=Set_put#90689a8a 738c4209 131072 136280
=Set_put#a30a9257 738c4209 4096 136280
=Slice_all#5d2af829 38b55e9b 512 0001801b748010dd80bb3401000080000001
=Slice_all#8264dc04 3cf6e3e1 8192 0001801b74871b7487bb3487000001000080
=Slice_all#970db45a 5d486a3b 512 0001801b74803e8080bb3401000080000001
=Slice_all#a1360b28 38b55e9b 4096 0001801b748410dd83bb3483000001000080
=Slice_all#f59f819a 38b55e9b 2097152 0001801b748110dd81bb347e000080000076
=Slice_any#2258c0e5 0e95ed2a 65536 0001801b748410dd8310dd83585b80000182000283000001bb3483000080
=Slice_any#96a62722 bbc53896 256 0001801b748210dd8100007ebb348000007e
=Slice_any#cfe1ca73 14ea2b65 4096 0001801b74871b7487000001bb3487000080
=Slice_any#ef9d7fe7 bbc53896 2048 0001801b748a10dd8a000001bb348a000080
=Slice_any#f2cbdbe9 bbc53896 65536 0001801b748210dd82000080bb347f00006c
=Slice_are_runs_mixed#0491c40e 9e58d13d 512 ec0e801b74801b740100007866418010dd807d970100018000028076510110dd017d97010001013a6001000080
=Slice_are_runs_mixed#112f1867 c84d4c06 4096 ec0e801b74801b7401000077664180cda880000078
=Slice_are_runs_mixed#68b8f869 9e58d13d 8192 ec0e801b74801b740100007066418010dd7c7d977a00017c00028076517f10dd7e7d977a00017e3a607f00007c
=Slice_are_runs_mixed#f2152c1c cd44e61e 512 ec0e801b74801b7401000077a04380cdcb017d9780000280e44301cdcb017d97013a6001000080
=Slice_best_simd#68bc7915 89691481 64 43af8054c8831b748d6d978ccdcb017d978c00028cbb348a00018bbb348cbb3482f080801b748a00028acdcb017d978a00028a00018500018abb348a1b74886d9788cdcb017d9788000288bb3482000188bb34881b74866d9786cdcb017d9786000286bb3475000186bb34861b7486000286cdcb017d9786000286000180bb3486000080
=Slice_best_simd#6c50560a 1c57b236 128 43af8054c8821b748a46ba8a0001887d978710dd8a00018710dd880001807d978810dd8800018810dd800001807d970110dd80000101000280cdcb017d978000018000028abb348a000180bb348abb3480f080801b748a10dd8a0001897d978710dd8a00018710dd890001837d978810dd8900018810dd830001017d978310dd83000183000201cdcb017d970100010100028a00018a000183bb348a1b748846ba880001877d978410dd8800018410dd870001827d978710dd8700018710dd820001017d978210dd82000182000201cdcb017d9701000101000288bb3488000182bb34881b748646ba860001867d978010dd8600018010dd860001827d978410dd8600018410dd820001017d978210dd82000182000201cdcb017d9701000101000286bb3485000181bb34861b748610dd860001867d978010dd8600018010dd860001837d978410dd8600018410dd8300017b7d978210dd8300018200027bcdcb017d977b00017b000286000185000182bb3486000080
=Slice_bucket_for#125cdf75 10e39cfc 1024 c641801b7485ba728410dd827d977e000182f0c584000080
=Slice_copy_each_from#614c27b5 47e387cb 4096 585b801b748ebb348e000080
=Slice_copy_each_from#87a72b8c 47e387cb 1024 585b801b748ebb348e000080
=Slice_copy_each_from#8ed39dcb 47e387cb 128 585b801b748cbb348c000080
=Slice_copy_each_from#ee2d320d 47e387cb 4096 585b801b748abb348a000080
=Slice_find_buckets#0ea55cc7 6d473e85 2 585b8093a2913f7e911b7495ba729410dd937d97910001931f889410dd937d97920001931f889410dd937d97910001931f889410dd927d9791000192f0c5943130910001801b7480403001000080
=Slice_flatten#9f0c6171 320fb825 8 0001801b748cbb348c000080
=Slice_group_by_bucket#7087942b a3d4db4f 2 f10c801b7495cb10951b74950001957462950001801b748701ce870001801b7495cb10951b7495000195df6f951b749500019583b8952a3280
=Slice_insertion_sort_by_shifts#424ae9de d915745f 32 585b801b7484f578830001827d977f10dd8300017f10dd820001827d970110dd82000101000282cdcb017d9782000182000283f080811b7485f578850001837d978210dd8500018210dd830001837d970110dd83000101000283cdcb017d9783000183000285f08084000181bb3483000080
=Slice_insertion_sort_by_shifts#6d5baf69 19868dba 8192 585b801b748854c88810dd867d9785000186000288f080861b748b54c88b10dd877d978700018700028bf0808a000186bb3488000080
=Slice_insertion_sort_by_shifts#6e4808a9 be89c006 512 585b801b7488c61687cdcb017d9787000287f080801b7486c61686cdcb017d9786000286f08086000180bb3487000080
=Slice_insertion_sort_by_shifts#729624b0 ea7506b5 8192 585b801b748754c886f080861b748a54c88af0808a000186bb3486000080
=Slice_insertion_sort_by_shifts#99d21102 ea7506b5 8192 585b801b748354c882f080751b747754c875f08075000175bb3482000080
=Slice_insertion_sort_by_shifts#ee00a148 19868dba 8192 585b801b748754c88710dd877d9781000187000287f0807b1b747b54c87b10dd7b7d977500017b00027bf0807100017bbb3487000080
=Slice_is_sorted#b0019e98 10765772 1048576 0001801b7480e76b01cdcb017d9701000201bb3401000001000080
=Slice_is_sorted_by#db074cd8 10765772 8192 0001801b7487e76b87cdcb877d9701000287bb3487000001000080
=Slice_join_strs#0d181f9d aff00d68 4096 0001801b7482cdd2800001801b74821b748010dd701b7470000170000101000170bb3480000080
=Slice_leading_run#0e47a56c 8e77e8b8 1024 1216800000010001801b748554c88510dd857d9784000185a3b885000180bb34850001741b748000007f00017b1b747b54c87b10dd7b7d977a00017ba3b87b00017bbb347600010100007b
=Slice_leading_run#19d669f4 64fd1246 16 1216800000010001801b7489116d89000178bb34890001801b74800000800001011b7401116d01000101bb3401000101000001
=Slice_leading_run#7af1b304 d2188523 256 1216800000010001801b7487c61687cdcb017d9787a3b887000180bb34870001781b74800000800001771b7477c61677cdcb017d9777a3b877000177bb3401000101000077
=Slice_leading_run#7b743422 64fd1246 64 1216800000010001801b7482116d82000180bb34810001011b74800000800001011b7401116d01000101bb3401000101000001
=Slice_leading_run#bc447827 8e77e8b8 2048 12168000006b0001801b748a54c88a10dd8a7d978200018aa3b88a00017ebb348900017e1b74800000800001791b747954c87910dd797d9779000179a3b879000179bb3474000101000079
=Slice_leading_run#d99c0e13 4201cd91 128 1216800000010001801b7486f8fd86cdcb017d97860002865ac886cdcb867d97010002860001865ac880cdcb807d9701000180a3b886000180bb34860001721b748000008000017a1b747af8fd7acdcb017d977a00027a5ac87acdcb7a7d970100027a00017a5ac801cdcb017d9701000101a3b87a00017abb340100010100007a
=Slice_leading_run#daf94504 64fd1246 2048 1216800000010001801b7482116d82000180bb34800001011b748000007f00017d1b747e116d7e00017dbb347b00010100007d
=Slice_merge#05eddec7 8cdac8a3 8192 585b80000281ecbf7e1c097c1b7487ba498710dd877d97870001878bbf8710dd877d9786000187bc1c8754c87c54c87c30fd01c5ef801b748c00018c1b748d1b748d10dd8c7d978a00018c00028d3f7e8b3f7e8c171680585b7d000080
=Slice_merge#0e621ab4 8cdac8a3 512 585b80000280ecbf7a1c09781b747dba497d10dd7d7d977500017d8bbf7d10dd7d7d977600017dbc1c7d54c87854c87830fd01c5ef801b748c00018c1b748f1b748d10dd8d7d977f00018d00028d3f7e8d3f7e8c171680585b76000080
=Slice_merge#ba32479a 8c6a5cc4 8 585b80000281ecbf811c097f1b748482dd8300017d7d978310dd8300018300027dcdcb017d977d00017d6fa28300017f7d978210dd8300018200027fcdcb017d977f00017fbc1c8354c87f54c87f30fd01c5ef801b74860001861b748810dd8700017f7d978710dd8700018700027fcdcb017d977f00017f0002873f7e873f7e86171680585b01000080
=Slice_merge#f1b5d18d 8637511a 512 585b80000280ecbf7c1c09791b747f1c2e7fcdcb017d977fb4cb7fcdcb017d977fbc1c7f54c87954c87930fd01c5ef801b74890001891b748c5ac88acdcb017d978a00028a3f7e8a3f7e89171680585b73000080
=Slice_merge#f9999cb5 3778cab7 4096 585b80000282ecbf821c09811b74891fce8954c88154c88130fd01c5ef801b74830001821b74871b74863f7e863f7e82171680585b7d000080
=Slice_merge_pass#18c0d20c a85c2218 8192 585b801b7483821f82cb108254c88110dd787d97780001787479810001820002821b7482585b80000182000282d7108195b881000282585b79d71082585b8095b8811b748856218710dd877d97860001878bbf8710dd877d9786000187250f8710dd877d97860001878bbf8710dd877d978600018767a98746ba812a7e81000101000281000181585b01000181000182bb3482000080
=Slice_merge_pass#4031ab3c a85c2218 512 585b801b7483821f82cb108254c88110dd817d977c0001817479810001820002821b747f585b7c00017f000282d7107f95b87e000282585b81d7107f585b7d95b87e1b748356218310dd837d97790001838bbf8310dd837d9779000183250f8310dd837d977a0001838bbf8310dd837d977a00018367a98346ba7e2a7e7e00010100027e00017e585b0100017e00017fbb3482000080
=Slice_merge_pass#9cd1bc19 d01e3630 8192 585b801b7483821f82cb108186e27e0001810002821b7481585b7e000181000282d7108195b880000282585b7dd71081585b7e95b8801b74865cc48646ba802a7e80000101000280000180585b01000180000181bb3482000080
=Slice_merge_pass#a641289e f28704c7 8 585b801b7484821f83cb1083f5787f00017e7d977c10dd7f00017c00027ecdcb017d977e00017e74797f0001830002831b7482585b7e000182000283d7108295b880000283585b7ed71082585b8195b8801b74850b3a850001807d978410dd85000184000280cdcb017d97800001806fa2850001807d978410dd85000184000280cdcb017d97800001807448850001807d978410dd85000184000280cdcb017d97800001806fa2850001807d978410dd85000184000280cdcb017d978000018067a98546ba802a7e80000101000280000180585b01000180000182bb3483000080
=Slice_merge_pass#b27b7d53 a8209c76 256 585b801b7483821f82cb1082c61681cdcb017d97817479810001820002821b7481585b80000181000282d7107e95b87c000282585b7ed71081585b8195b87c1b7482167081cdcb017d9781b4cb81cdcb017d9781c03a81cdcb017d9781b4cb81cdcb017d978167a98146ba7c2a7e7c00010100027c00017c585b0100017c000181bb3482000080
=Slice_merge_sort#4c2ee9df a536ca59 128 585b801b7488e9228810dd877d9786000187c3c788d710800001801b748f4e668f1b748f10dd8e7d978d00018e70278f10dd8e7d978d00018e70278f10dd8c7d978a00018c70278f10dd8e7d978d00018e70278f10dd8e7d978d00018e70278f10dd8e7d978b00018e43af8f585b8c00018f0001801b74830001821b748874218854c88917168910dd837d978300018300028900018800017b00028800017b1b748bf0738a00018800018895b882000080
=Slice_merge_sort#54585be2 21db7318 2 585b801b7487aa46870001857d978410dd87000184000285cdcb017d9785000185c3c787d710800001801b74884e668810dd880001867d978510dd88000185000286cdcb017d97860001868251880001867d978610dd88000186000286cdcb017d97860001868251880001867d978510dd88000185000286cdcb017d97860001868251880001867d978510dd88000185000286cdcb017d97860001868251880001867d978610dd88000186000286cdcb017d97860001868251880001867d978510dd88000185000286cdcb017d978600018643af88585b800001880001801b74820001801b748274218054c88069d9800001807d970110dd80000101000280cdcb017d97800001800002800001800001010002800001011b7483f0738200018000018095b880000080
=Slice_merge_sort#5e9d0095 cd4924c4 1024 585b801b74860a4086d710800001801b74894e6689184589585b800001890001801b74820001811b748374218254c88217168200018200016c00028200016c1b7485f0738400018200018295b881000080
=Slice_merge_sort#75705682 a536ca59 512 585b801b7487e9228710dd877d9781000187c3c787d710800001801b74864e66861b748310dd837d977e00018370278310dd837d977e00018370278310dd837d977e00018370278310dd837d977e00018370278310dd837d977e00018370278310dd837d977e00018343af83585b840001860001801b74820001801b748274218054c88517168410dd847d977e00018400028400017d00017f00028000017f1b7480f0737f00017d00018095b880000080
=Slice_merge_sort#defd85d5 91f78538 128 585b801b74870da186cdcb017d9786c3c786d710800001801b74864e66865ac883cdcb017d978387d583cdcb017d978387d583cdcb017d978387d583cdcb017d978387d583cdcb017d978387d583cdcb017d978343af83585b840001860001801b74820001801b748274218054c881df2c81cdcb017d97810002810001800001790002800001791b7483f0738100018000018095b880000080
=Slice_order_first_run#b512d9a7 4642c469 1024 1216800002802a3280
=Slice_order_first_run#fdcbd1ab 4642c469 1024 1216800002802a3280
=Slice_permute_in_place#51d13be1 51bf0d26 64 0001801b748d27908d1b748de7168d000080
=Slice_prefetch#b33a342c 00000000 32768 000080
=Slice_radix_pass#049b0df7 a5944176 64 c5ef801b748e9a548e10dd800000010b6f80d71075997975000001ae1380bb3480ebf480000001c06d801b748ec5498e0001801b748c01ce8c0001801b748eb1038e1b748e00018e83b88ecb1080cb10010000800001011b74011b74011b740100000170f601cb1001cb100154c8014cfb01bb3401000001
=Slice_radix_sort#7ed33621 30efa95f 64 000180cb1080cb1080cb1080ba4980af4a80f0800100018010dd800001011b74800000012a3280000001
=Slice_reverse_first#9ad8022c 52a62a5a 1024 16ba801b7480227301000080
=Slice_reverse_first#eee84450 52a62a5a 1024 16ba801b7480227301000080
=Slice_sort_by_saved_keys#2f2e9266 25864557 128 cb108000017d1b74831b7484f8fd84cdcb017d97840002845ac882cdcb827d97010002820001825ac882cdcb827d9701000182000284f08082bb348200007dabc37f00007100017f1b748c92298c585b7f1b748cbb348c30fd7f
=Slice_sort_by_saved_keys#ce238363 75749c88 4 cb108000017d1b74851b7485d85b8500017f7d978510dd8500018500027fcdcb017d977f00017f00028510dd850001857d970110dd85000101000285cdcb857d970100018500028500018510dd810001817d970110dd81000101000281cdcb817d9701000181000181000285f08081bb348500007dabc37f00000100017f1b748a31b48a585b7f1b748abb348a30fd7f
=Slice_sort_keyed#884b34d1 3e67bcca 128 28da804e767f10dd800001011b74803e807f00017f585b7b10dd8000018010dd0110dd01000101ba8a01000101000080
=Slice_sort_up_integer#c9766c82 71a52160 256 22a9804e760110dd800001801b74733e8001000101585b7310dd7300017310dd0110dd01000101ba8a01000101000080
=Slice_sort_values#075eb95f b48361ca 64 cb1080585b01e5a6801b748112168100017b1030801b748483b383585b8110dd831b74806d17017d970147800193a2011b74011b740110dd0110dd01000201000101cb0801c61601cdcb017d970100020100010192a301674c010002010002010001010001011b740100010143af0100010100018010dd80585b800001011b7401345001ca7701af4a01000201585b01bb340100010100018046ba8100018000017d00017b1b747d585b7c1b747edf927d10dd7d000179ba8a7cbb347d00017c00017b000080
=Slice_sort_values#90fe345f 93e1ed8b 128 cb1080585b01e5a6801b74801216800001761030801b748783b386585b8610dd861b74806d177c7d970147807c93a2861b74861b748610dd8610dd7c00027c00017ccb088654c88410dd817d978100018100028400018592a386674c760002750002010001730001751b747c00017c43af7300017c00017f10dd80585b800001731b747a34507aca777aaf4a7a000279585b75bb347a00017300018046ba800001800001750001731b7475585b731b7475df927310dd73000101ba8a73bb3473000173000173000080
=Slice_sort_values#cddf58e9 93e1ed8b 8192 cb1080585b80e5a6791b747b12167b00017a1030771b747983b379585b7810dd791b74776d17017d970147800193a2011b74011b740110dd0110dd01000201000101cb080154c80110dd017d970100010100020100010192a301674c010002010002010001010001011b740100010143af0100010100017710dd77585b770001011b7401345001ca7701af4a01000201585b01bb340100010100017746ba7b0001780001790001751b7478585b771b747adf927910dd79000175ba8a78bb3479000177000175000080
=Slice_sort_values#e74b3e8f cb1b6c0b 8192 cb1080585b80e5a6011b74011216010001011030011b740183b301585b0110dd011b74016d17017d970147800193a2011b74011b740110dd0110dd01000201000101cb080154c80100010192a301674c010002010002010001010001011b740100010143af0100010100010110dd01585b010001011b7401345001ca7701af4a01000201585b01bb340100010100010146ba010001010001010001011b7401585b011b7401df920110dd01000101ba8a01bb3401000101000101000080
=Slice_sort_values#efb20981 cb1b6c0b 8192 cb1080585b80e5a6791b74791216790001011030791b747c83b37b585b7a10dd7b1b74796d17017d970147800193a2011b74011b740110dd0110dd01000201000101cb080154c80100010192a301674c010002010002010001010001011b740100010143af0100010100017910dd79585b790001011b7401345001ca7701af4a01000201585b01bb340100010100017946ba790001790001010001011b7401585b011b7401df920110dd01000101ba8a01bb3401000101000101000080
=Slice_try_insertion_sort#b336d398 b300ffff 64 44e7801b748ecb108e0001811b748a54c88af0808a54c881000074c5ef81bb348e000080
=Str_next_char#c6de41f8 e8b362df 32768 10dd8000007b1b747f3f527f75c2011b7401cb10012e1601253e010002010000012a3201
=Str_repeat#9d9cb531 f618b3a3 512 cb108000007710dd801b74800000809f7f0195b80100010110dd010001018611010001010001015716011b7401a0f401000101000101000001
=Str_slice#beb2a7ea f2b4592c 8192 cb1080cb1080cb10803e80801b7401cb10012e1601253e010002803e80801b7401cb10012e1601253e01000280000080000001
=Str_to_int#dc019548 28170a05 131072 abc3800000802a326a
=Str_trim_end_chars#481b9cee 59dc4429 32768 0001801b748454c88457ce84000101000284f08083000080
=Str_trim_start_chars#a9429634 a8cbcff2 131072 0001801b74801b748057ce80000101000280bb3472000080
=Str_with_commas#323e20a4 03ec5cc8 4096 0001801b7480cb1080cdcb80000101000280000180bb340100010110dd80000180000101cb1080f080010002800000011b7483cb1082cdcb82000101000282bb34828f698000018000010100018093a280e85b74abc380000180000101000080
=Text_add_any_int#d4608b4b bc03e0ef 131072 49ce801375011b7480380e800b6f011b7401278901406101b39c011b7401bd3f0157bf0136e1011b7401278901e88f01c67301b39c01
=Text_add_int#b94fedba f617a545 524288 cb10801b7480271f7f585b7d000080
=Text_lower_after#8df804d4 cff5685e 128 0001801b74826792804ee380bb3480000080
=WordParts_list#fbe7c2b9 1abea02a 512 0001800001841b748610dd8510dd8310dd8310dd83253e83000285bb348310dd8400018054c883bb34831b748510dd8410dd8310dd8310dd83253e83000284000181bb3483000180bb34808644805a6480bb34709def8010dd0110dd0110dd01253e01000280000180bb3401000170abc36ebb340100016e00018310dd84000183000080
=add_cell#e222fd5b f94887c0 524288 00bd8046ba8018868082516b2a326b000001
=ascii_prefix_size#0c0b6378 aeaa3175 131072 cb108030fd771b74801b747f10dd6a000168ee00697fbb7f00017f1b7487cb108738b901e04087cad97f00017fa8bc0171fc01ae920100017fbb34801b7488cb108838b901e040885f7b80310501f5788000017cbc7f7f70270100010100010110dd80000101000180000080
=build_table#422e48f6 59939b62 512 43af801b748010dd8010dd8000010110dd801b7480585b7a1b748010dd80585b8043af01bb3480585b801b749112e3913f7e9110dd80f43580bb34012a3201
=build_table#7f208fd2 59939b62 16 43af801b748010dd8010dd8000010110dd801b747c585b7f1b748510dd85585b8543af01bb3485585b801b748812e3873f7e8710dd80f43580bb34012a3201
=build_table#c4df3f67 59939b62 16 43af801b748010dd8010dd8000010110dd801b747f585b7d1b748310dd83585b8343af01bb3483585b801b748a12e38a3f7e8a10dd80f43580bb34012a3201
=build_table#d57661d8 59939b62 512 43af801b748010dd8010dd8000010110dd801b7480585b7a1b748010dd80585b8043af01bb3480585b801b749212e3923f7e9210dd80f43580bb34012a3201
=cell_of_entry#2c7c7fca 3885f9b4 256 3e80803bab0120c1800002800001011030800001801b74866a558600008000028599c701fc4785bb3485345080bb34803c80010001800001857a0285000001
=cells_for#2e12c130 18dfdc31 1024 585b801b74841b7484000201c45384645201000284bc9384000080
=choose_index#ecc84296 f7564351 1048576 277280
=digits_to_ascii#dd655fda 268d4c75 131072 e8a1801b7486719c86000080
=eight_digits#3a62d901 e686137c 131072 0e9c80
=either#b5b41935 00000000 2097152 000080
=empty_proof_only#02c00ce0 00000000 8192 000080
=empty_proof_only#84a85548 00000000 262144 000080
=empty_table#c4ae253a cb5e209e 1024 702780000180000080
=ends_of_pairs#6ddd1899 fdcefa74 512 13fa801b74837b1682000080
=fill_cell#cae1a22a 3f90226a 4096 3e808000000115bd80
=first_candidates#16b904da 85d58736 16 312a803450809c277e1b748a92fc8a38b97ee0408aa3b87e00017ebb340100017ea3b88000007eae927e1b748892fc8838b97de04088f0807e1b748892fc8838b901e0408852047e
=first_index_in_long#149081fe 205fa464 1024 f080801b7482bb34801b748ab75d8a00018a0001012d8f8a00018a00010147578a00018a00010147578a00018a0001019a198a000280000101bb3480bb34801b748ab75d8a00018a0001012d8f8a00018a00010147578a00018a00010147578a00018a0001019a198a00028000010100018010dd80000080bb34011b7401b75d01000101000101cfde0138b901e040015f7b01d5e601f57801000001319901
=first_index_in_long#efe429f4 64989482 4096 f080801b7485bb34851b748fb1178f000285000180bb3484bb34771b7481b1178100027700016d00017710dd80000077bb34811b748a10dd8938b980e040895f7b81d5e680f5787f00000131997f
=first_index_in_long#f26f7ff3 7cfafb2c 4096 f080801b7484bb34841b748e74618e000284000101bb3484bb34801b748a74618a00028000010100018010dd80000080bb34011b7401af200138b901e040015f7b01d5e601f57801000001319901
=four_digits_to_ascii#121f4ab4 35a24ced 262144 71f8801b7485719c84000080
=needs_larger_table#a3ba8fd3 87bdb215 4096 197980000201c45380645201000080
=next_lead#27c4a160 08711906 8192 e17b8000010110308010dd800002803bab0120c180000180e76b0199c701fc4701bb3401345001bb34013c8001000101000101cb1d010001801b7485a3b885e8658500028599c701fc4785bb3484345080bb34803c806b0001800001857a02851b74804e748000028013757b000080
=plan_table#f67f095b 57e6c10a 1024 98d48000000100000178a58000018058f580253e80000080000001
=quick_hash_native#2acbe737 e1c1cc33 128 9a598055c50165e501000101331480779b80779b01689e8055c50165e501000101331480779b01779b80689e8055c58065e580000180331480779b80779b01aeb080cb1080c99c807c990165e5011cd301000080
=quick_hash_native#4ff9f26e 874c574a 524288 9a598055c50165e501000101331480779b80779b01689e8055c50165e501000101331480779b01779b80689e8055c58065e580000180331480779b80779b01689e8055c50165e501000101331480779b01779b80aeb080cb1080c99c017c998065e5801cd380000080
=quick_hash_native#52bdaf92 941ad7cc 65536 b3148065e501320d80ee007c1b747ca47c6865e568bb34686d3f7c65e57c00017ccb107fd2e87f65e57f00017f1b746ad5ee6a65e56a00016a55c50165e50100010100016a00017fdf6680cb1001c99c017c998065e5011cd380000080
=quick_hash_native#5ea7c945 e6c000c4 2048 9a598055c50165e501000101331480779b80779b01aeb080cb1080c99c807c990165e5011cd301000080
=quick_hash_native#b4bb9b2e dfc4f138 256 a0c58055c50165e501000101331480779b80779b01aeb080cb1080c99c807c990165e5011cd301000080
=quick_hash_native#b52db376 e9cf7ed1 1048576 6f7880cb1080c99c017c998065e5801cd380000080
=quick_hash_native#eff78bf6 a3a7c776 128 a0c58055c50165e501000101331480779b80779b011c3a8055c50165e501000101331480779b80779b011c3a8055c50165e501000101331480779b80779b01aeb080cb1080c99c807c990165e5011cd301000080
=u64_mul_high#98b4209f 942dc7f2 2097152 b97480
=up_to_four_digits#4bbf96c5 61969e46 262144 aa5280
@unicode/unicode
=char_width#25fabeb6 611e89d9 4096 49ce80cb10801b748000018000018072c30170f60100010100010110dd01000101249a0170f60100010100010110dd0100010194a5011b74010001010001013fd080
=columns_by_chars#da678311 8a09a95e 1024 000180abc386cb108610dd0110dd01cb1001cdcb0100010100010100018600028600000105c286000080
=display_width#bff4d317 659a759b 1024 1b7480cb1001abc3800000802a3201
