@
=equal#2f43f6ca ad2ee0d4 262144 10dd8010dd8010dd8010dd8010dd7f00007f00006600007c000078000001000001
=equal#5ee62218 4f4135ab 2097152 10dd8010dd7f10dd7f10dd7900007900000100007f00007a00007b
=equal#612818dc 9022b33e 4194304 10dd8010dd8010dd8000007f00007b000070000072
=equal#85556804 ac7ee4f1 16777216 10dd8010dd7d10dd7610dd7610dd7510dd7500007500000100005800007200007000007d00007f
=equal#a988ba8a 9022b33e 65536 10dd8010dd7e10dd7e00007e00000100007800007d
=equal#ab35cdf7 4f4135ab 1048576 10dd8010dd8010dd8010dd8000008000005f00006600006f000077
=equal#b6484789 9022b33e 1024 10dd8010dd7f10dd7f00007800007f00000100007b
=equal#cfd83f1a 9022b33e 512 10dd8010dd7e10dd7e00007e00000100000100007e
=equal#d0873ca6 d84f7ce0 1048576 10dd8010dd8000008000006b00006f
=get_widths#00000000 00000000 16384 000080
=routine_is_boundary_of_row#d3adf804 5eeb9c6b 131072 174f80b5b680fcdf79
@./src/bits
=cleared#21bbd3a7 1bcd6e33 131072 e0f380
=fill#355ed917 60354f21 8388608 a7e3801b7482ce6880000177cb1080000101244e80cb1080000101cb1080000178244e801f3680000080
=last_set#3bc5cd76 65ff4525 8388608 7ee3801b7482868f82000182cb107c000101244e7cfc478252797f00007c
=next_clear#4c2832fa 01464e7c 4194304 f13a801b74805001804d0b80bb347b95b870000080
=next_set#338432a4 01464e7c 8388608 f13a801b74825001824d0b7fbb348095b87d000080
@./src/body
=Band_around#66bcf694 00000000 4194304 000080
=Body_add_outline#3460be9a c569d128 4096 15798028da7e00007e61f67e1b74880001881b748abc93881b748a9f8c889a2288000182cb1088000101244e88cb1088000101cb1088000188244e7d4e8588238e801b747f00017f8e8e801b7480000180637d80e0408821b188bb348800007e
=Body_new#202a70ed 00000000 65536 000080
=Body_row_of#3ed6e615 548def46 65536 3e8080cd6080c36273
=Body_slanted#344e2d30 ebbc9275 1024 0001801b748210dd8000018010300110dd8000018044e701bb34809ef8801b748a00018a1b748c78e88abcc38a30fd80
=Draft_add_shifted#d7286f18 6dcd6128 65536 9dac800001801b74848ea284377681000184000180cb10800001760001801b74845334833776800001830001800001801b7480cb10807d9780000101000280000180bb340100010110dd800001801b74825a03804b4b80bb3480000080000001
=Draft_add_strip#1af91c34 641869ca 8388608 aa6a8000007d0fe67f66767a1b747c90e97b1b747b00017b8e8e7b1b747b00017b48777b00017a00007f
=Draft_end_band#7c826816 7339879c 524288 1b7480f0808010dd800000711b7480f578803e80801b747ef0807ef3687e1b7480ee127e00016fbb347e00017e10dd7e00016f00017e0ad87e00017e585b01cb107e00017e585b0142c97e00017e1b7487db878700007e
=Draft_finish#d324824b adfc57be 65536 3e808004ab80000001
=Draft_is_alike#d584ab91 725acec7 262144 fb6d8000007b1b74814482803e8076585b803e8076b2ff76000170000280bb347f00007c00007e
=Draft_is_in_order#0d443a2c e9d6e1d8 65536 0001801b7485cb10840001841b748dd0788d1b748dbb348d000101cb10841b7484cb10847d9784000101000184000284bb34840000010001801b748d23268d1b748dcb108dcb108d1b748dcb108d3e808d81898800018d00010100028dbb348d00010100018000028010dd8010dd7843af787479783a6080000001
=Draft_new#c37f6240 00000000 65536 000080
=Strip_is_unbroken#3b20879e 8af4d7c1 67108864 fcdf80
=mark_cells#a2d05314 fad12b2a 131072 00018093a2821b748bea118bd0e38be0408bbb34810001801b7488358487000080
=of_piece#2601bda8 71bc3939 2048 43af801b748b00018b1b748df46c8b1b748b43af8bbb348b57e78b30fd80
@./src/box
=Bounds_common#d7604edd 7fa5167e 67108864 e8e680
=Bounds_framed#5c3279c9 4f99c18e 2048 2a3280
=Bounds_hull#336815a3 4a0b251c 8388608 3e808000007a3e8080000001e81380
=Bounds_is_empty#fbffe4b8 da9663bb 67108864 cb1080cb107fcdcb7f000080
=Bounds_meets#c0b0ac6c 926b9205 16777216 6d6c80
=Bounds_shadow#2b32a97e ea0621ff 67108864 b2a980
=Bounds_shifted#251d421c 35a63c66 67108864 8e9680
@./src/canvas
=Canvas_draw#8f55cd4c c618b2c8 131072 10dd802a32660001801b748c9e658c6ac283585b7f000183bb348c000080
=Canvas_draw_first#35183454 191e455e 16 1b7480d46d800001801b748de0c08c84b78cbb348c2a3280
=Canvas_move_piece#2accbffd 0a009045 262144 9e6580056b774479800001801b748223e68184b7813b5881000180fca07c000178e7c97bfca08100017bfca080000179e7c980bb3481541a801b748b00028bcb1088cb1087cb108444e783cb1082103082000182000184cb1087cb1087cb108544e783cb1084103084000184000185000187000188bb348b000080000001
=Canvas_new#3dff8fd6 82123bcd 16 96ff801b748ecb108ecb108e00018e000183c75e8ef2e780
=Canvas_printed#ca829956 826fa891 65536 f12980
=Canvas_redraw#e6d3479c 191e9749 65536 e212801b7480592f7b1b748a10dd8a0001892bbc86bb348abb347b0c1f8000007881eb801b74828f75821b748caf208cbb348c0001821b748ebf028e1b74982c30981b7498bb3498eddc8e54c882bb34800001801b748b9ecb8bcb88869e6586a074861b7487c109871b7491af2091bb34910001871b7492d8b5921b749c10dd9c4ab89c1b749cbb349c416d9254c887bb3483000286cb1081cb1080cb108044e77fcb1079103079000179000180cb107fcb107fcb107e44e77acb107d10307900017d00017e00017f000181fca08600007fbb348b00007b
=Canvas_set_caption#46d3e7c3 5436f065 65536 589680725d62587e80
@./src/cards
=Card_blank#3a3e2c9e bff67848 8192 e12d80
=Card_finish#a6c288c0 3080dec3 8192 df9d801b7496278996000080
=flat_card#09da9e1c 8f95c1c4 512 43af801b748cea3e8c2a3280
=landings#066c27d0 d080d1ad 4096 43af801b7482a27d801b748ef0808e1b7496cb10961b749600019600018210dd964e749600018200029600018cbb349600018d00028e81eb8c1b748f501c8d1b7401186101cb108d1b748d18618dcb108dcb108d00018d000101585b0110dd8d44bf8d1b7401186101cb108d1b748d18618dcb108dcb108d00018d000101585b0110dd8d00018dcb109068c5901b7401186101cb10901b7490186190cb1090cb1090000190000101585b0110dd9044bf901b7401186101cb10901b748f186190cb1090cb1090000190000101585b0110dd90000190cb1092515a9240ad911b74910001910001911b7492bb34901b7490bb348e00000100000100018d00000100000100018e2a3280
=layer_fronts#865b0506 4d246000 8192 0001801b7482eddc80000080
=slices#e9c472fc 7ad37d80 16 0001801b748c174f8c585b83585b8c1b748e3d658c1b748ebb348cbb348c00018cbb348c2a3280
=turned_card#f3fb9b13 74c47e95 8192 10dd8000017c00017f1b748e00028e00028ecdcb017d978e00028e00028ebb348e00017f10dd8010dd7f00010100017f1b748e00028e00028ecdcb017d978e00028e00028ebb348e00017f10dd7f00017fcba37f1b748ef5788e988c8a1b7494d06194cb10941b749400019400018310dd94a3b89481eb94bb3494bb348e2a327f2a327c
=turned_depths#1d47022c 908beccb 32 9f8c80585b801b748f90418f0001801b748f10dd8f00028f674788cb1088121601bb3401000188585b8f1b74912be98f00018f00018fbb348f585b801b748fcb108fcdcb8d00018d00028f000185bb348f2a328097d4781b74833f7e83000078
=turned_slices#f6d5a8da 4e37926c 32 337c802b1f80c07480f862801b7486bb3486dbd3801b748c22738c0001801b748eee008e1b749022738e00018e1b7492cce391bb348edbd3801b74842273830001801b7486f1a3860000802a32012a32012a3201
=worker#f6d5a8da b34d14e1 1024 07ff80cb10800001801b74840214831b74870001861b748d53348c37768900018c0001861b748db1538c37768b00018c3b8886bb34830000802a32012a3201
@./src/change
=Planner_behind_curtain#96af41c2 2f089672 512 276880e89b8000018010dd01000101b69980000001000001
=Planner_in_full_view#ba8d9ee2 02330b9f 4096 10dd800001800001790001801b748310dd83000180cb1081cb1081cb1081baff811b7401a0d001dbd301000181447983e89b830001831b7488000287000101bb34870001830002830001017c3283000080abc38100007510dd8110dd811f698100028100017b00018110dd7b10dd7b00017b00017300017bbb348200006b00000110dd7a00007a000001
=Planner_new#ad3fe059 4f99c18e 2048 2a3280
=Planner_plan#621c5f16 36155294 4096 84d980000080abc37a00007a000001000001
=all_preferences#82337f0b b4a98213 32 0001801b7488c64188000080
@./src/clutches
=Clutches_engage#5d5cfe29 0d5e93a1 262144 10dd800000010001801b748410dd83253e82000180000283000101bb3483000180000280000001000080
=Clutches_new#608034cf 00000000 4096 000080
=Clutches_release#c1f1853c 00000000 262144 000080
@./src/collisions
=along_one_axis#ae2d920b 28b43b4a 2048 6308804e748030f780585b0178518000000130fd80
=between#f6e5cbf8 33f79a44 2048 a3b880a3b87fa3b8804e747600018000028000028000028000027b00027a2a320100027ba3b876abc37b00007b0000012a326d2a327f
=blocked_poses#6c0f19ae b4ff642a 16384 75c280c61b7f1b7481204d7f00007f00007c
=direction#cb6d8528 4f209637 32768 fe588000007e00007f
=pose_by_pose#0fb64a0d a05a2196 512 3e808000017f1b748a21e48a00017b1b7484000284585b013f258443af8400017bc641842a3280
=travel#f94daca8 2ed8337c 32768 a1db80
=with_mirror#fcaead69 9d0b59b7 512 3e80800000013e8080585b7f2a3280
@./src/color_lines
=ColorLines_apply_rewrites#c118b8c6 131bc007 16384 1b74804ef580725d7d0001801b748b1b748b6ed188bb348b0001801b748b54c88b6ed18800018b0001801b748b84fa8b1b748b00018b000180739e8b1b748feddc8fbb348b000080000078
=ColorLines_find_rewrites#2a420365 ac27fb8f 16384 81eb801b7485000184a3b88c13918ca0248dbb348afd928c1b749692cb96d0e392e04096189b8c1b749692cb96d0e392e040962dc08cb2688700018cd3958c10dd8c00018a1b749492cb94d0e38ee0409400018a1b749492cb94d0e38fe040945fef8a34508b725d77c0fb8b1b7491a3bb911b749bbb349bb5f0911b749bbb349ba5e79101ef8bb7528212188bf0808b988c8b00018cbb3484000080
=ColorLines_set_caption#6a633777 381a3cd5 32768 93ee80000180585b01000080
=ColorLines_update#8bc16e41 e52da3b5 32768 10dd8000007e00017e1b74808d577fcb1088467b88bb3488bb347f30fd7e
@./src/covering
=Seen_can_be_lessened_by#af49665e 4f99c18e 2097152 2a3280
=Seen_left#1e02efb0 f6f66ee2 4194304 0001801b7484dd2c8324db83000281812781bb3483000080
=Seen_new#3ff428c3 365bfdae 131072 988c801b748382518200017f316d81bb3482000080
=Seen_notches_around#e479be3a ff7ddd0c 1048576 a311801b74837a8181000080
=Seen_notches_meeting#e6151aa1 f70fe51c 1048576 0001801b74837a8181000080
=Seen_without#34e93499 748dbe93 524288 0001801b748370ce81fedb8100017abb34810001801b7480eddc7a988c801b748370ce82a2288282518100017d316d81000181bb3482000080
=best_notch#b04150e0 f9b98309 1048576 abc380a1fe7c1b5f7a00017b00007c60747f1b7487a1c8871b5f82000186bb348700017f1b7482cb67800001631b746de62c6d00016aa7f76bbb346d000163988c801b74877e7287000101a7f787bb3487000180bb348000017f1b7482cb67810001631b746de62c6d00016aa7f76bbb346d000163988c811b74887e7288000101a7f788bb3488000181bb348110dd7f000101cb107f585b7400017f1b748600028600010110dd860001867d978110dd8600018110dd860001857d977e10dd8600017e10dd8500017f7d978510dd8500018500027fcdcb017d977f00017f000286000183000185bb348600017f10dd7f585b7f1b748710dd860001857d978410dd8600018410dd850001857d977f10dd8500017f10dd8500017e7d978410dd8500018400027ecdcb017d977e00017e0002863e8082585b82bb348600007f000001
=each_best_notch#39efe24a 88a50322 65536 2c3b801b74893e80890001881b748a70ce89a22889000184bb3489000187000288412e8488f28710dd881b748837cd87000101f39187537e6aa3a801000187988c87cb108a9e6589000185988c8800018500028700018510dd87a3a86acb106c9e656a000101988c6a00016a00026a00016a00016a000187000187000188bb3489000080
=improve#f1433a83 e4503e78 2097152 abc38000017b7d977f10dd8000017f10dd7b0001737d977b10dd7b00017b10dd7300015e7d977310dd7300017300025ecdcb017d975e00015e0002803e807e10dd7e00017b7d977c10dd7e00017c10dd7b00017b7d977610dd7b00017610dd7b0001627d977b10dd7b00017b000262cdcb017d976200016200027e00027b00017d00017b00017e000080
=nearest_to_hide_all#9a061387 1a45bd6d 1048576 fb3780cb10801b7480cb107dcb107c99c07100017c00027dabc37d00007c0002781b5f72bb347700017800007f
@./src/cue_sheet
=add_move#446a6983 416e5e4f 262144 0005804f497f00017d00017d00017f4f497b00017900017900017b1b7477000175000175000177702780f0807e9d4d80cb10771b74770001761b7474cb1074d029728cd172090301bb34010001010001740001803e8080000177000080000001000001
=add_span#4dbd8600 211713d3 131072 234e801b7481bb347ef9a7801b748100017e000080
=objection_text#cf744dc1 88e450cd 512 0003802a327a2a3280000001
=write#3b49d1cb dc47709a 16 43af801b748dc6418d10dd80000101cb1080585b7f00017c1b7481000281000101000281cdcb017d9781000281000101bb348100017c10dd800001800001801b748dc3d68d0001801b7484bb34830001801b748f10dd8f72b58f585b8900018f00018f00018f1b749a5a7b9a8a4b8fabc38500018500010110dd85000185000001bb348f0001801b748f10dd8fbb3489bb348f9a288000018000010110dd80000080000001
@./src/dead_end
=linked_pieces#aaf7d3cf 1ba5cce6 1024 585b801b748bf0808b00018010dd8b988c8b1b748bbb34823e808b988c8b00018b1b748dabc38c9e658b585b8bbb348c00018b2a3280
@./src/figure
=Figure_add_arcs#d855d516 e325b84d 2 29df801b7493bb3493000180cb10863776851b7493f02f93bb349395b885000080
=Figure_drop_gaps#65274977 605a3c4f 2048 0001801b7486f02f86bb3486000080
=Figure_new#a5799556 782774ab 2048 60d78000016d42437f42437c537a80585b771b7488c64188000277585b6c000077000001
=Figure_pose_count#8f073639 d5d559d4 8192 cefc80
=Placed_bounds#372096d2 4f99c18e 67108864 2a3280
@./src/hints
=Hints_ask_for_cover#b71627f5 4f99c18e 65536 2a3280
=Hints_each_useful#13d6dbbe 0071fb03 262144 0001801b7483988c82cb10829e657d000101988c7d000182000282000182bb34821b7487f0808600018010dd87a311861b748aee2f89eebb87eebb8714d2890002800001011b74809c277e77b47e1b74890001877ee389cb108933f8891b74863c3b86a3117c00018600028643af7c121686988c840001850001861b7486abe486cb10879e6586000180988c85000185000286585b85abc3868d26841c1784abc384f0807c1b7484c5ef840001840002842809830ff68129be8025c583000183000179585b80abc384f0807c1b7484c5ef01000184000284f6de830ff68029be8125c58300018200017c585b8010dd8410dd79abc301000101585b01a84684eebb82eebb8114d28400028000017e1b747e9c277c77b47c1b748300017c7ee38312168410dd81000101f57881537e7ca3a879000181988c81cb10859e6585000181988c8400017e00028200017e10dd82a3a87ccb107e9e657e00017c988c7d00016f00027c00016f00017c00018200018210dd84988c84cb10879e6586000181988c8500018200028400018200018410dd84ce8884cb10879e658600017f988c86000183000284000183000184000184000184585b7c00018400018630fd80
=Hints_new#713426ba afdcce09 2048 b78280
=MoveSet_clear#ce7176cc c9c9078a 524288 0001801b7486904186000080
@./src/machine
=Machine_do_meet#c49f935b c4b7c38b 131072 cb8880cec38000028074787f585b7b0001801b74841216841b7484bb34821b7484f080829d4d84cb107f1b747e00017e1b7478cb1078d029718cd178090301bb34010001010001780001835f0c84bb34821b7484f080829d4d84cb107f1b747e00017e1b7478cb1078d029718cd178090301bb3401000101000178000183a50a84909d80cdd779000184000284000001870584f4b18410dd84f4b184000184000080
=Machine_drive#9ae356ea 5f7a49c6 2097152 10dd8019f880000176cb10801b747c00017b00017a00017c10dd7ff0807fee0076a7bc7f0005801b747fbb347d1b747ff0807d9d4d7fcb10761b74750001751b7473cb1073d0296a8cd172090301bb340100010100017300017f75967f585b7b43af7a000080000001000078
=Machine_drive_to#6eb9049c f8ea1c00 524288 04ab80
=Machine_engage#6293eb67 b0df45b3 262144 447980585b805c25010002803e80808e52803e808093a280b782800000012a32012a32012a3201
=Machine_has_set#74e399d0 10a0768b 4096 000280a3b8803e80802a3280000001
=Machine_is_safe_along#62bf811c cc5d499f 524288 988c801b74839f8c830f6282eebb81eebb8014d2820002660001011b74669c276577b4631b74820001807ee3829fea82585b7c000282000001bb3482174f80a311780001803a6080
=Machine_is_safe_until#17844341 98c171be 262144 ba8a801b748410dd8375c282000001bb34830001801b748410dd83b6a0833e807f000101bb3483000180000280000080000001
=Machine_is_still#6f3ded8b 4f99c18e 4096 2a3280
=Machine_list_notches#dfe57af8 0fb61ed9 131072 1b7480725d660001801b748c10df8c0001801b748410dd8319f88300017acb10821b747a00017a00010100017a10dd82f08082ee007960de8210dd831b7482f080809d4d82cb10791b74790001791b7473cb1073d0296f8cd173090301bb3401000101000173000182000182bb3483000080
=Machine_new#486f1d94 e1ba4e6c 4096 93c480
=Machine_next_event#397d1fdb 9a55b116 524288 cb10801b74800001800001780002800001011b740110dd0119f801000101cb10011b740100010100010100010110dd01f08001ee000160de01103001bb34010000012b2c80
=Machine_run_to#1e4bfaae 6a77bd61 131072 0001801216851b7480585b7f000080abc384000184000001
=Machine_steady_until#1c8bc126 c073ec94 262144 cb10801b748000018000017810dd8081eb8000017810dd800001800001780001801b748410dd83b7bd831b7482103082000183bb348342c980
=Machine_step#e2c06d23 6d41a6e9 524288 585b80cb10811b748110dd81abc37e00017e000001cb108000007d00027f75c27f00007f0001010001011b740110dd01abc301000101000001bb3401000001
=Machine_stretch#9d445c1b d5a9099a 1048576 10dd8019f880000179cb10801b747c00017c00010100017c10dd7ff0807fee0077a7bc7f10dd80766c7fcb1077cb1077cb1077baff771b7401a0d001dbd301000177dea47f00007d000077
@./src/main
=print#78ed82d0 28170a05 1024 abc3800000802a3201
=print_stills#ec1d3b28 5e3fd030 4 10dd80d15a01bf6c0110dd800001010001801b748fbb348f000180585b801b748f3cae8fbb348f000001000080
@./src/moves
=Move_after_steps#4932864b 55da0c7b 2097152 1b74801b5f7e9d4d80cb107a1b747a00017a1b7475cb1075d029718cd174090301bb3401000101000175000180e7b880
=Move_first_steps#9f304b90 569bb2d5 8388608 bcab80
=Move_is_on_track#8d7455b5 417042a4 1048576 cd4980cb10801b748010dd809dac807d977f000180000080000001
=Move_length#552aa43b 9ca9c934 33554432 1b74801b5f7e00017e000080
=Move_ticks#2df8875d 31b1c883 8388608 ad9d80
=is_standing#8dda9ca5 c3c00b0b 67108864 c67e80
=notch_of#d20702f0 fca69ad8 134217728 03df80
=standing#73015e11 12585808 67108864 7eba80
@./src/offsets
=Offsets_mark#3c5a00a6 803beb5d 65536 c4f58034ca80000080
=Offsets_mark_sideways#8140b867 4877df13 16384 4885800001761b74788ea276377601000176000176cb108000017c00017f1b748153347f37767f00017f00017f9a22800001011b74018ea201377601000101000101cb108000018000017a1b747c53347a37767a00017a00017a0001800001841b74851b7485fe5885000183000183345085fe588500018400018010dd8557ca840001861b74881b74881b748800017f0001881b74881b748500018500018410dd865f19853e8084585b84585b718218714ee3019c27019c2701000171000184000184000080
=Offsets_new#92c333ba a2edb888 16384 50c380
=Offsets_poses#ebf5decb ff14a21b 16384 585b8028da82e22980000080
=meetings#392c872b 4be276a8 16384 3e808039c60139c680742380000001000280585b01585b80000080
@./src/order
=Preferences_new#ec917ce8 a6a3e1ac 512 0001801b748c85f38c10dd80000101cb1080585b7f00017c1b7482000282000101000282cdcb017d978200028200017cbb348200017c10dd80000180f084801b748cbb348c1b74800aa3801b748c035a8c1216801b7480585b011b7480f08001d06880035a80035a8095b880000180000180035a80035a0195b801000101035a80035a0195b8010d16010001011b74809eb801035a0195b801000101035a01035a0195b801000101035a01035a0195b801000101035a01000101035a0195b8010d16010001011b7480dbd301000180bc93802a3280
=find#02d3d7fa 809e75d8 16384 0001801b748cdf398c537e83a3a87b00018ca3b88c3e8089000189abc3850000689336850001850001891b748cc6418a2a3201000078000001bb348c2a3280
=first_without_cover#df92642d bad1323d 65536 a1998010dd78585b781b747b3e807910dd6331f301000263000063bb3479000078000080
=is_always_seen#bdb822a4 075435e2 8192 988c801b7484a3b883585b801b74823e808221e480abc3803e806a00006a000001bb3483000080
=settle#3d941811 84bf86a6 65536 abc38000008030fd73
@./src/palette
=Palette_new#3c612316 bc289a91 2 585b80cb108d514c8d00018700018d11818dbb348d585b801b7485c64184585b801b7488dc2a88000080
@./src/patch
=Patch_add#3e0ca5dd ea6282eb 4194304 b572800001771b747b8ea279377675000179000177cb108000018000016f1b747153346f37766f00016f00016f0001801b7483a9fe821b7487d07887cb108644e78610dd8800018216ec881b7488bb348610dd86000181f08086a3b886000001794f861b748853f9863e80869a228600017acb108600017b244e86cb1086000179cb1086000181244e854e8586238e801b747d00017c8e8e801b747f00017e637d800001863e807e23265c813c7e000176cb107e000101244e7ecb107e000101cb107e00017e244e604e857eca090128da01671a01000101cb1001000101244e01cb1001000101cb1001000101244e01c2d101000101c6a78600017fcb1086000101244e86cb1086000101cb1086000186244e0187888634508810dd88000181f080881b7488f6f9861b748de0408dbb3486bb3486bb3487bb3482000080
=Patch_any_spot#0a5b1b39 0fe4ee18 8192 0001801b7488a3b88800016abb348800018010dd8046916a00016a16ec0100006a000080
=Patch_cell_count#e96d6224 4e9a6269 2097152 bb34801b7484b7388300018000018210dd83000180f080821b5f831b748ace4b8a7c0e83000080
=Patch_count_behind#d98916a3 b826f9e4 8388608 a3b880cdcb78000180000280ef69780001759205761b74786b3876000176805b760001742bbc76cb1076d47e761b74801d8e7f10dd7600017600010110dd76000176f08001575b76bb3401bb3476000176000078ef698000017bce647f00017b1b747d8ea27b37766700017b00017bcb107f00017b00017f1b748153347f37767f00017f00017f8d7d7f1b748185707f1b7481bdd97fcb108410dd8400017ff080840001841b748544797f3e807f9a227f000175cb107f00016b244e7fcb107f000101cb107f00017d244e7e4e857f238e751b74750001748e8e751b7475000173637d75e0407f2d628413e08400017f00018410dd8400017ff080846d45841b748ab79d8a2541841b7484bb3484bb347fbb347f00017f000080
=Patch_empty#0303932a 00000000 16384 000080
=Patch_hide_behind#1ebd4196 2f8aa4f7 16777216 10dd80585b80000178000280ef6980000075a3b880cdcb78000180000280ef697800015c9205781b747a6b3878000177805b780001762bbc78cb10783824781b748093c9801b7478bb3401bb3478000178000078ef698000017dce647f00017c1b747e8ea27c37765d00017c00017ccb107f00017c00017d1b747f53347d37767d00017d00017d8d7d7f1b748085707f1b7480bdd97fcb108110dd8100017ff0807f0001811b748244797f3e807f9a227f00016dcb107f000162244e7fcb107f000101cb107f00017b244e7e4e857f238e601b74600001608e8e601b746000015f637d60e0407f2d6281739e811b74873441870001801b7480bb347fbb347ebb347e00017e000080
=Patch_is_empty#988829db 4f99c18e 16777216 2a3280
=Patch_is_partly_behind#882244d1 738c4209 2097152 136280
=Patch_swept#3a5a6bb0 0e1a4eda 4194304 000280585b7ab8a68081eb80000280585b7a10bd8000017aba8a8075c2802a326f1294801b747dcf447c1b747c00017c1b747e70f67d00017c00017610dd7c00017c759676630e7cf423801b5f01000180a1fe801b5f01000180585b80000080
=Patch_tight_bounds#9055561d 406e0ea5 1048576 bb34801b7483794f821b74845f4e821b7486a3b886000181bb348500017e10dd820001811b74825cbb8200018100010110dd810001811b7488e04088654b81bb3482bb3482000080
=Patch_to_body#e5e52eef 209e2162 4096 8bd5801b748bbb348b1b74900001901b7493d0039110dd9000018bf0808f10dd9000018b00018fc6419036bf8b2a3280
=all_shade_of#a9ddbd2b c58dac2f 2048 75c2802a326b8680801b74856db8851b5f7c0001851b74851b5f7a000185c641852a3280
=arc_of#fa1fb534 c53d1e1c 1024 cc8b80
=cuts_for#8f3e60d0 dbd67fed 2048 585b801b74860001861b748da95d8d1b7494c64194bb348dbb34860001801b7483ad8482cb1082121601bb3401bb3482585b801b74831b74827d978100018000028200017cbb34822a3280
@./src/performance
=Performance_frame#8609a018 4f99c18e 131072 2a3280
=Performance_run_to#2752dfb0 265026c2 131072 d0788043af738b3080000180000179375a801b7484c641832a3280
=add_motor_caption#aa743218 ff85ad77 262144 10dd8019f87f000177cb107f1b747700017700010100017710dd7ff0807fee0076a7bc7f00057f000177585b7f00017700007f00000100007b
@./src/player
=play#e614cb6c 5ff6b350 8 3e8080abc301000101747901ba8a801b749bcd339b745e0165fe0110dd014ee301000101abc3010001010000012a3201000001abc39b00019bcb109ba1bd01000201cdcb017d97010002010002010001010001011b7401b74501000001bb349b000001000080
=print#d937ff37 226fa55c 131072 abc380000080000001
@./src/recall
=Recall_find#fba7d3e4 752cd6bc 32768 0002800001801b748900028800028800007abb348800007f000076
=Recall_keep#b2d91b88 59657149 32768 0002800001761b748000017b000080
=Recall_new#698d5f37 00000000 2048 000080
@./src/rig
=Rig_all_shade#17a155af 8e1a8efa 2097152 054d80
=Rig_find_covers#8cb8ee5f 1287718f 512 36aa801b748a75c289000189bb34890001801b748a7a818a000080
=Rig_find_hiding#c2033453 b899a13e 2048 174f80988c791b7483904183ba8a791b747d585b7b1b7485bb3485c6417b30fd79000080
=Rig_framed_sweep#aede6ea3 4f99c18e 4194304 2a3280
=Rig_may_cover#80ddfc1c 7b8e2544 2048 174f80a311791b7488bb34880001791b7488a3b8880001881b748aaae588000183bb3488000187000188000179000288000183bb3488000079000080
=Rig_new#8a89bab1 33496925 32 433f80ee0080cb108c1b748cbb348c000180a140802b1f80c0748016ba801b748a22738a0001801b748cf5788c00018c000101bb348c10dd800001800001011b7401c641010001010001801b748ca3b88c1b748c000001bb348c585b801b748cc6418c585b801b748321e482585b801b748cc6418c43af801b7483433f82ee0082cb108e1b748ebb348e000182a140822b1f82c0748216ba821b748c22738c0001821b748ef5788e00018e000101bb348e10dd820001820001011b7401abc301585b01585b01bb3401000101bb34822a32012a32012a3201837f802b1f80c0748030fd802a32012a32012a32012a32012a32012a3201
=Rig_piece_count#e61eac0f 00000000 16384 000080
=Rig_sweep#5b883d86 d9ca7d25 131072 1aea80
=Rig_swept#561f5091 b6402309 4194304 1b748000017fccdb7df0807d9d4d7dcb10781b74770001771b7475cb1075d029018cd175090301bb340100010100017500017d00017d284480
=check_tables#2fd01f5c f3c6e982 2048 0001801b7483a1868200028210dd7bbb3482000001000080
=drop_gaps#6b0515e5 58a7feb2 32 0001801b748c174f8c585b8cbb348c000080
=find_neighbors#d288ded9 7ad9e1d0 32 585b801b748cbb348c837f802b1f80c0748016ba801b748b22738b0001801b748df5788d00018d000101bb348d0000802a32012a32012a3201
=find_screens#6cd45813 132e42f9 64 0001801b748c00028cbb3486bb348c433f80ee0080cb108c1b748cbb348c000180a140802b1f80c0748016ba801b748a22738a0001801b748cf5788c00018c000101bb348c10dd800001800001011b7401ea7c010001010000802a32012a32012a3201
=find_sightlines#890d2a8c 262f9500 512 54de801b748343af821b74840001821b74828ea27d37767a00017d0001821b748253347d37767b00017d537982bb3482000080
=pairs_in_reach#3faad5d0 06ebebb0 32 0001801b748cbb348c1b74993e809900018dbb3499bb348c000080
=worker#6cd45813 da583265 4096 07ff80cb10800ad6801b74826bc2801b74800001800001010000802a32012a3201
=worker#8a89bab1 2e568b80 2048 07ff80cb10800ad6801b7482bcc3801b74800001800001010000802a32012a3201
=worker#8a89bab1 45ae1fa6 2048 07ff80cb10800001801b7482bcc3800000802a32012a3201
=worker#8a89bab1 a5f34a9b 4096 07ff80cb10800ad6801b748212e380585b7f585b7dbb34801b74800001800001010000802a32012a3201
=worker#d288ded9 45ae1fa6 2048 07ff80cb10800001801b7482bcc3800000802a32012a3201
@./src/schedule
=Draft_new#36561635 f6e11941 16384 0001801b748a31b48a585b801b748a10dd8a6b1e89bb348a0001801b748aeddc8a000080
=Draft_timetable#ebd6a691 8d6f4fed 8192 0001801b748ae08e8aabc380000101cb1080585b010001801b7484000283000101000283cdcb017d978300028300017fbb348300018010dd80000180000080
=Jobs_first_fit#e7015257 226fa55c 8192 abc380000080000001
=Jobs_fit#99b9e20f 85b8351b 16384 1b7480000001585b801b748c73898c0001811b748cf0808c00017f1b748c10dd897d977f00018900028c00018b00018900018c1b748f00018da3b89439de9400018a0001941b5f941b74980a5d97000197000297000197bb3497000294000184bb348d1b748c00018800018b10dd8c96628b1b748cd732897641881b748a5dc989acb488bb348900018bcb108900006d1b7489f0808900017d10dd895369891b74899e6585acb485eddc851bd48900017d10dd89bb348900018c00007d12167f00000100007f
=Jobs_new#1b8056b4 7ee66bba 8192 0001801b748a8d268adbd38a1e708600018a1b748eeddc8dbb348a585b801b7489ee5689585b801b748abb348a585b801b748a1b6d8a0001801b748929b1890001801b7489904189000080
=Timetable_cues_from#6a34c8dc 4d246000 512 0001801b748aeddc8a000080
@./src/screen
=Notches_common#615315cd 727113ac 4194304 684280
=Notches_hull#55980ded 6dd92661 1048576 cb108000007fcb107d000073dd717c
=Screen_new#1514ee2b 00323f69 4096 000280000277585b7600016d000177585b802a3280
=Screen_notches_around#aecf8709 7c273bae 2097152 338e80
=Screen_notches_meeting#c12a71ec fb5ece29 4194304 976480
=Screen_notches_within#ada4e7fa 63c77be3 4194304 0002800000630001801b74831b748210dd81cb107fa1627f00007c10dd81db5b7fbb348100007f
=reach_of#7925e039 d4a1834e 4096 0001801b7485c64185ec2180
=straight_shade#a9f9bfdd a523f399 4096 3e8080cacd7edc0d7e
@./src/script
=Reader_add_row#244ff222 c6bae2c0 131072 10dd80e5c38000017554c880e76b8000007f10dd7d1b747d57ce7d00010100027d46ba7d34507d57ce7d00010100027dc6417dbb34690001011b747d2a320100007d2a3201
=Reader_begin_piece#2ce35815 c835c921 2048 10dd802a3201abc380000280abc380e2150130fd80000001
=Reader_begin_scene#d1d335c9 30c9b139 4096 abc3801b7480f080800001711b7480725d71000080000001
=Reader_begin_section#83fba19a 70762b0b 8192 abc380abc3802a3280000001000001
=Reader_check_printable#54fafec8 2d913377 8192 ee12802a3201000080
=Reader_end_section#15dfbb57 7359a892 8192 10dd802a320110dd80abc37dc06d7d42c90100007d42c90100007f
=Reader_give#38de0652 c92a6a01 8192 abc380e215012a3280
=Reader_motor#0b47ecf8 2ab8db30 512 585b801b7482000282000180bb348000010110dd8000018000010110dd800000802a3201
=Reader_notch#5259a62e ef3c84cd 131072 abc3804bc680000080000001abc369000069d90c01
=Reader_number#e50143cf 08ab9943 131072 abc380cb1080cb10800000801feb01
=Reader_read_line#ec521438 1a4868ed 262144 a9c8800001800002803e807d1b7401cb10012e1601253e0100027d00017d00017f10dd8082517d00007d000001abc37f585b6500017f00017f0001831b748410dd8310dd8210dd8210dd82253e82000283bb348110dd8300017f54c882bb347f1b748210dd8110dd8010dd8010dd80253e8000028100017bbb348000017fbb34808644815a6480bb347a9def8010dd0110dd0110dd01253e01000280000180bb340100017aabc37abb347a00016d00018210dd8310dd82825172000072000001bb3482abc37f00007f000001
=Reader_read_piece_line#9de2acd7 17caabdf 4096 10dd8000027eabc37ee8de7e8ef67e8ef67e00017e00000100000100000100000110dd7e00027eabc37dabc37d00017d00000100000110dd7c00027babc379abc37900017900000100000110dd7b000278abc375abc37500017500000100000110dd7b000277abc375e8de75000175000001000001cb107a000279abc3780001781b747babc37a00017a00010110dd7abb347a00010100017810dd7816ec781b747c1b747b585b7b5c250100027b00017abb347b00017800000100000110dd7900027716ec7710dd76000274678374abc3742a3201abc37453657477b47400000100000100000110dd75000275abc37516ec7500017600017900017a00017b00017b00017c00017e0000800000012a3201
=Reader_read_scene_line#e4d7f6ca df8a190e 131072 10dd80000275abc365e8de6500016500000100000110dd80000275abc375e8de7500017500000100000110dd80000280abc3809e6580e215018d2680456b80000180000080000001e215012a3201
=Reader_read_setting#ef0bed8b 3bb2f2e7 256 10dd80000280abc379abc379abc379585b7900000100000100000110dd80000273abc373abc37300017300000100000110dd8000027f67837fa3b87f2a3201abc37f585b7f2a320100000110dd79000279abc379678379abc379abc3790001790001800001800000800000010000010000010000012a3201
=Reader_read_words#bf95c401 5e162915 262144 10dd8010dd80000278abc373000173000001cb1080000280825175000175000001000480abc36d00016d000001abc375000175000001abc380000180000180000180000180000080000001000001
=Reader_set_travel#2d913f10 7271ea48 2048 abc380901080000001
@./src/search
=Search_expand#25ccdc76 1a587382 262144 7641801b7483c6418210dd800001791b74820001821b74854765843e8083000182bb3484bb34820001790001801b7483174f82b29d7d000101f3917d537e73a3a80100017d10dd7da3a87300017d00017dbb3482de15808d2680000101f39180537e7da3a87800017f10dd80a3a87d000180000180174f80abc37a000174585b800001801b7487abc38600018624b486d58187c6d4853e808100018102ba83585b861b74881b7487bb34861b748610dd83bb347ea3b886174f864e74850002869e658500017cf39185537e78a3a874000185b8748510dd85000183f39182537e77ffa96f000182b87482f080850001860001861b7488bb34860001861b748a174f89784481000101f39181537e74a3a86000018100028110dd773e806f585b77000177d78281b25b8100018110dd8170c87410dd013e8001585b01000101d7827467e574000101000174000181bb3481bb3489de1586c1bb86000101f39186537e81a3a87c00018500028510dd843e807e585b84000184d78283b25b8600018510dd8570c88110dd7c3e807c585b7c00017cd7828067e58100016f000181000185bb34850001861b748a3f7e8910dd86bb01820db686585b74f080863e8086cb10869c2786bb3486000280585b7a0001801b7483c64182000080
=Search_grow_slots#5f82bc2f b451f7d8 4096 4cb0801b749020c190d5819002ba891d6190000080
=Search_is_same#0c3b2148 c474c637 524288 a95d801b748310dd8200017fbb348100017d10dd8000017f00017d10dd8060f27f7d26800001801b74848d2683bb3483000101000180000080000001
=Search_moves_to#4ff54081 2a40d8b8 65536 0001801b7484988c83dbd3801b7482227380000080
=Search_new#0a9d8885 cad7507a 2048 a11280
=Search_note_pairs#181b60b4 56ef4482 524288 f368801b748400028310dd830001807d978210dd8300018210dd800001807d970110dd8000010110dd800001807d970110dd80000101000280cdcb017d9780000180000283000282000181000182c64183c7c680
=Search_run#e209acfc ae644a83 65536 bffb80abc385174f850002852a32801b7484000075585b8400018400006a
=exposed_count#0b7c502f a516446b 1048576 988c801b748310dd82dd2c82a2288243af7e0001821b748810dd88585b82000188000288000182bb348800017910dd8200018200017910dd8243af799f8c82a5d982eddc82000080
=secret_obstacles#5839c243 8ccc8884 1048576 50c98000007610dd803e808043af7a6b4f80
@./src/seat
=Viewpoint_next_shift#87fc39b3 8a3b244a 2048 3e808000007d81eb7f1b747f132877bb347600007f
=Viewpoint_slabs#2615da54 3d39309d 2048 0001801b7482bdd380000180000180000080
@./src/shadow
=Shadow_add#6da0b11f 097a35ff 1048576 d15a80cb1080cb1080baff801b7401a0d001dbd3011b7480cb1080dbd3805415011b7401064401dbd3012a3280
=Shadow_new#f5f885a4 4f99c18e 32768 2a3280
=join#0d3cffc7 bdb75369 1048576 0001801b74845334833776810001830001801b74848ea2833776820001831b74806e9f7f00017dcb1080cb108075698000017f000080000001000001
@./src/show
=Act_is_on_time#3608cbe4 4c41a56f 4096 a3b8803e80800000011b748094298000000110dd8000007a10dd8030517f0002800000019daa80
=Show_act_at#8378aad3 84568c9e 1024 0001801b74868ea286377684000186000080
=Show_start#93cb012a 3c3980c7 1024 ce7f80
=Show_ticks#2946eeb5 a31812f1 131072 901080
=advance#72f0bbcb f43a396e 131072 cb1080704480000080000001000001
=find_overlap#d81ca50b ae04de58 4096 7068801b748cd5818c3e808abb348c0002800000800001711b747eabc37e000001bb347e000071
=is_sound#74ad9f27 8e1ed243 4096 aaa2801b74800001803e8080d15a807044802a3280000001000001000001
=notches_before#201eb2e7 6968cb44 16384 326980
=plan#5283a1c7 9b011dff 32 0001801b748fabc38f000001bb348f7c3280cb1080cb1080baff801b7401a0d001dbd3019e4a801b748cbb348c6f4e802b1f80c07480cb10802b1f80c07480585b801b748c10dd8c000101bb348c00018010dd800001801b748f00018f1b7499eddc99416d8f2a32800000012a32012a32012a32012a32012a32012a3201
=plan_act#1e1041ea a7485847 4096 6b8a80b2a980000001
=start_act#2bae929c cad7507a 4096 a11280
=worker#5283a1c7 ad5da3f4 2048 f7fe80cb1080585b801b748412e383bb348300010100018010dd80000180cb10011b74014e14010001012a32010001010000802a32012a3201
=worker#61323605 fc01859e 4096 2598801b74823e8081bb3481000001000080
@./src/stage
=Stage_allows#46239d3c 80257798 1048576 988c801b7482ee2f80eebb7eeebb7e14d2800002730001011b74739c277077b4721b748000017d7ee380121680000178bb3480000180000280000078174f80a3117900017f3a6080
=Stage_blocker#d9f32bd5 e235bf21 262144 988c801b7484cb6b83909d7fcdd77300018300028300010100018010dd80000101000180000080
=Stage_blocker_count#ad43addf 80f3fd36 2097152 988c801b7483ee2f82eebb81eebb7f14d28200027b0001011b747b9c277977b4791b748200017d7ee382121682bb347ebb3482000080
=Stage_has_room#600c1bcf 830a4538 262144 9f8c80000001000080
=Stage_hidden_steps#95007b4d ffef51e0 65536 585b801b74833c3b82a311820001010002827a9382000080
=Stage_in_view#28026199 89fa64fc 2097152 3e80802a326f585b801b74892c928910dd8610dd84049d858f9585bb3489000080
=Stage_is_blocked#25cc22f8 2f671a1d 262144 1a7080
=Stage_is_curtain_closed#e29c3e24 9c36ef9e 2097152 3c8880
=Stage_is_set_as#bdc7f394 b4a98213 4096 0001801b748cc6418c000080
=Stage_make#f13bbccb bb5a7a48 8388608 ccdb80f0807e9d4d80cb10781b74770001761b7476cb1076d029748cd173090301bb34010001010001760001802a3280
=Stage_new#f5fd7132 b4a98213 16384 0001801b748cc6418c000080
=Stage_notch#ef7d4305 3c3980c7 16384 ce7f80
=Stage_stand#003d514f 61117911 16777216 54dc80
@./src/table
=Table_add_row#dca33b9e a4035ee2 65536 10dd8000007e00017e1b7481146a802ddc7e1b7481962e801b747ec06d7ecb107b00017b585b0100017b00017d00007e
=Table_blocking_runs#912ff161 b5de19d9 512 3d0c801b748bcb108b1b748b00018b00018070f68b1b748b00018b0001803e808b21a58af2ca8c1b748a000182c7ea8a76a18a1b74890001898e8e8a1b748a000187e6ee8a000181cb108a000182244e8acb108a000182cb108a000189244e861bbf8a000182c7ea8a76a18a1b74890001898e8e8a1b748a000187e6ee8a000182cb108a000182244e8acb108a000182cb108a000189244e8706138aa3b890362590909d8e70798e00018e00029000018e000190bb348abb348b000080
=Table_clearance#20b46c72 0a8926d3 524288 0002800c0c80e5737ee5737df6a480b1747f2b2b7ce1738000007f39fd7c585b7a1b74841b7484bb34821b7484f080829d4d84cb107f1b747e00017e1b747bcb107bd029708cd17b090301bb340100010100017b000183f0e484eebb82eebb8214d28400027f0001011b747f9c277e77b47b1b748300017d7ee383d15a84724b8100018144e781bb348400007a
=Table_is_alike#dc9cb9b1 e0254a1c 32768 10dd8010dd7f1b747e000101c7ea7e1b747e000101c7ea7e00007e00007e
=Table_is_for#8ffc1c45 ac2d1fc5 4096 10dd80a3b8785f80780000010001781b74873e80871b7484909d84000001d8a384909d84cdd784000101000284d8a384909d84c70484000101000184000284bb3487000001000078000080
=Table_new#0acf66d6 8d4a0cfb 1024 10dd80000080
=Table_room_ahead#c6698845 d7e02f56 2097152 af2080000101c7ea80ccb680
=Table_room_behind#261c9117 1bb211c5 2097152 9dbc80000101c7ea80d16480
=Table_search_aside#bdef9703 adfe019b 524288 000180cb10879d4d871b74871b5f01000187a84687eebb85eebb8514d2870002860001011b74869c278477b4841b748400017a7ee3841216871b7487bb3487000080000075
=Table_shifting#0ef34d57 4282b2f3 4096 585b801b748247b580702780000101c7ea8046c080
=Table_transposed#3cda8a09 8995d0bc 512 ba8a801b748e00018e1b749010dd8fbb348ec6418e000080
@./src/theater
=Layer_width#6e478468 e6f0ec4d 8192 10dd800001010001801b748b00028b00028bcdcb017d978b00028b00028bbb348b00018010dd80000080000001
=Piece_add_notch_name#6a44a73b e1cc6e17 524288 0001801b748010dd77000076bb34742a3280
=Piece_height#1543ede5 744f5cfe 8192 0001801b7482bb348010dd8000016fcb1080585b010001801b7482000280000101000280cdcb017d9780000280000101bb348000018010dd80000180000080
=Piece_notch_count#d1fdf2f8 9419c588 4194304 00058000005f10dd8000018000017a1b7480f0807c00017ff9e580000078000001
=Piece_thickness#3163924a 4d246000 4096 0001801b7482eddc80000080
=Piece_width#4443c864 c26ce919 4096 0001801b7482c6418010dd80000101cb1080585b010001801b7482000280000101000280cdcb017d9780000280000101bb348000018010dd80000180000080
=Theater_viewpoint#eb57f639 445fd2eb 1024 10dd8000007e54c97e
=Theater_viewpoint_count#2e1797c5 ddb0f0f7 1048576 f9e580
@./src/tidy
=join_ends#679517ac 5793d624 65536 5dbd80f0807f9d4d80cb10791b74790001791b7471cb1071d029718cd101090301bb3401000101000171000180585b801b748b988c8b1b748e10dd8dee2f81eebb7feebb7f14d28100027d00017c1b747a9c277a77b46c1b748000017c7ee3809fea8100018d00028d000180bb348d00018a00028b174f8aa3118000018a00018a00028bbb3481c6418b82518010dd7d2a326d00007d00017fcb108610dd7b000101f3917b537e76a3a87100017b10dd7bdbfa7b3e807b00017b10dd7b3fc1767758673e806700010100017600017b00017b10dd8610dd86988c861b748910dd88ee2f7eeebb7deebb7c14d27e0002790001011b74799c277977b4011b747e00017a7ee37e9fea7e00018800028800017dbb3488000186000286174f86a311780001860001860002862a327fc64186
=joined#f15f16f6 71b8dc8c 8192 0001800001811b748cbb348c1b749910dd99000185bb349900018c10dd8ccaa2859189809dac80cdcb80000001000180c6418c00018c10dd81000080
=undo#3f35984e 221c0a40 131072 0001801b748a77b48a000080
@./src/turning
=Line_point#30922995 ef7a95ef 4194304 b36d801b7401186101cb10801b7480186180cb1080cb1080000180000101585b0110dd80000080000001
=Side_new#b2b35dcb 54f02b60 2097152 1b748051e57e807380
=Side_x_between#86f95b70 a8f13b9a 4194304 cb10802a328064af7b
=Side_x_within#26628b84 07e59977 4194304 93a28000007e5b167e
=Turn_is_over#0816feb7 81d21099 65536 1f1a801b7401186101cb10801b7480186180cb1080cb1080000180000101585b0110dd80867c801b7401186101cb10801b7480186180cb1080cb1080000180000101585b0110dd80e8aa801b74844686831b7401186101cb10831b7483186183cb1083cb1083000183000101585b0110dd83867c831b7401186101cb10831b7483186183cb1083cb1083000183000101585b0110dd83e8aa831b74867660851b7401186101cb10851b7485186185cb1085cb1085000185000101585b0110dd8544bf851b7401186101cb10851b7485186185cb1085cb1085000185000101585b0110dd85000185cb108568c5851b7401186101cb10851b7485186185cb1085cb1085000185000101585b0110dd8544bf851b7401186101cb10851b7485186185cb1085cb1085000185000101585b0110dd85000185cb1086515a8610dd8610dd8100017a0001861b7486bb34831b7485bb3480000001000001bb3485000001000001bb3483000001000001000080000001000001
=Turntable_runs_under#5d8b7a78 d0eebc01 2097152 cdcb801b7483ca4f811b7401186101cb10811b7481186181cb1081cb1081000181000101585b0110dd81594e811b7401186101cb10811b7481186181cb1081cb1081000181000101585b0110dd81000181cb10843e5d840001820001831b74840001810001830213840001820001831b748400018100018334508400018400010144bf841b7401186101cb10841b7484186184cb1084cb1084000184000101585b0110dd84be1e8400018400010144bf841b7401186101cb10841b7484186184cb1084cb1084000184000101585b0110dd84f0e8840001820001831b74840001820001830213840001820001831b748400018100018334508400018400016c44bf841b7401186101cb10841b7484186184cb1084cb1084000184000101585b0110dd84be1e8400018400016c44bf841b7401186101cb10841b7484186184cb1084cb1084000184000101585b0110dd841b74848df8846e6984cb1082cb1082ca77820001830001840001841b74843e8074d4456dcb106ccb106cca776c00016900016dbb34741b74843e80711be56ccb106ccb106cca776c00010100016cbb34711b7484bb3483000001000001000001000001bb3481000001000001000080
=Turntable_samples#896ae452 5de41866 32768 ef69802a327e834b7e1b7401186101cb107e1b747e18617ecb107ecb107e00017e000101585b0110dd7e99007e1b7483eb8a8200007e000001
=Turntable_shade#75494495 4e0e3557 16384 585b801b7483585b821b7490396d902b0b9000018600029000018ebb3490000182cb108e10dd8ea3b88d00018d1b748ebb348d0001821b748c00018c1b748fcb108da4ad8d00000143d88ca4ad822a3280
=Turntable_sized#c286ab80 6ab36000 4096 0477801b7401186101cb10801b7480186180cb1080cb1080000180000101585b0110dd801749801b7401186101cb10801b7480186180cb1080cb1080000180000101585b0110dd803140801b7401186101cb10801b7480186180cb1080cb1080000180000101585b0110dd8026c680000001000001000001
=Turntable_stack#5717431e 8d3ef663 32768 bfe8801b74840001831b748ea95d8e1b749053348e37767f00018ecb108e1b748e10dd8e3e808e9a228a000174cb108a000186244e89cb108a000101cb108a000189244e864e858a238e8d1b748d00018d8e8e8d1b748d00018d637d8d346d8e00010100010100028e988c8c1b7490109e8fbb348e0001831b748f267a8fa4ad832a3280
=Turntable_tiers#e379c25d 08b9f95b 128 cdcb801b748b08fa8a43af801b74830001821b748474cf82bb3482b60b801b7484bb34831b748e78e88ebb3483000080
=Turntable_turn#dba35a8c 62aef67a 65536 30fd80
=angle#d29240b8 cd382e6f 65536 dce680
=at_notch#9920a34f cad7507a 4096 a11280
=band_at#595092d0 69021f4e 16384 0001801b74828ea28137767c000181cb10801b7480cb108000007f00007d
=blocks_of#e9eb36ed 4302c6ca 256 585b801b7482a95d811b74833e8082585b818c517528da822a0b82000175bb3482bb348143af801b7485f57885000185bb3485000080
=inverse#8637f13c 4d378190 8388608 10dd8000006699fa80
=pose_bodies#a765453e 24796e0b 128 412e801b7490c641904402802b1f80c074802a32802a32012a32012a3201
=sections#4d825138 243a12e7 16384 0001801b748d75208d9d698dbb347a44bf8d1b7401186101cb108d1b748d18618dcb108dcb108d00018d000101585b0110dd8d61d28d1b7401186101cb108d1b748d18618dcb108dcb108d00018d000101585b0110dd8d00018dcb108f0d088fbb348dbb348d0000010000012a3280
=shade_bodies#6ee46f8b 13d1493f 128 ba8a801b74820001811b7488a95d881b748a533489377684000189cb10881b748810dd883e80889a2287000176cb1087000182244e86cb1087000101cb1087000186244e824e8587238e831b74830001838e8e831b7483000183637d83346d88000101000101bb3488bb3481ba8a801b748ec6418e4402802b1f80c074802a32802a32012a32012a3201
=worker#6ee46f8b b4093b13 4096 b49e801b7484240e8321e4832a3201000080
=worker#a765453e ef452140 8192 b49e801b748543af841b7491c641914e1484c641842a3201000080
@./src/view
=Artwork_new#2e0547ca 815ef58b 16 0001801b749027899010dd8067457b2a3280
=View_draw#faae2794 5367cfcd 131072 abc38010dd7d30fd7d0000012a327f
=View_printed#fb9d5806 d289a101 131072 10dd8000007d2a327f
@./src/waits
=needs_cover#f9585347 f23e67d4 262144 585b801b7482c641812a3280
=of#a7f53d05 62255984 8192 95b8801b748ad0788a585b83988c8a1b748e988c8dcb108eabc38b00018800018bbb348d00018a1b748f10dd8f000183a3b88f1b748f000185bb348fbb348f00028a3e8083988c831b7485c641830001831b7485447983ca8a82bb3483000183c6418a000080
=shelters#ee19e3bf 77bf559b 32768 585b801b74820001821b748a2c928a0001871b748f10dd8f000186bb348f000180a3b887049d82f12282000282585b8075c282000080000180bb348abb347f00006f
=ticks_behind#971f6574 bdca4e48 32768 a311801b74854e4384bb347e000184585b801b7485ef2784bb3483000184e04980
@random/random
=Rng_below#d159bb61 62adea8f 32768 50e180cb108097ab011b7401cb1001567901ae92013f5280
=Rng_float#71634827 d217d169 32768 88b580
=Rng_next#03f6e91c d55b39b0 65536 04ae80
=Rng_shuffle#39fc3e7a f5facf2f 512 0001801b748c51008c000080
@std/cli
=In_add_slot_steps#8214fe4c 248395d9 128 000780585b7b1b747dd15a7d00017d00027d00017bbb347b00010110dd7b4e747b000001cb107e1b747e00017e00010110dd7ecb107e1b747e00017e10dd7e00027e00007e00027a10dd7ac7c60100017a1b747e10dd7d00027a00017abb347d00027a0001011b7401abc301bb3401000001585b011b747a8ef67a00007a000001000001000001abc37babc30100000100000100027b3e800100000110dd7bcb10011b740100010100010100000110dd7b10dd7b00010100017b1b747d3e807babc37bbb347b00000110dd7b10dd7b00010100017b0001011b7401abc301bb34010000010002011b7401f578011b7401f0800100010100000100010100007d000001
=In_add_steps#15fedfc6 5f6184b0 32 0001801b748a1b748a585b8a5c250100028a000487000186abc3840002841b7482f08082000101000182000184000001abc380000280000101000180000187000001000001bb348a000080
=In_parse_words#ad97d034 a721283d 32 0001801b7484bb34831b7480000180abc380abc301585b01000280abc301000101abc3800000018251800001801b7487000287cb10011b7401253e010002012a3201bb3487cb10801b7480585b80abc380dbd3801b74842273840000802a32012a3201
=Row_entry#54037e07 b00bc958 1024 3e80802a327d585b7f1b7481bb347f3e807f00017f00010100027f585b7f00007f
=Row_is_command#a2762d28 543a6c60 1024 10dd80253e80000080
=Row_spellings#a2f3affe 5f004902 512 10dd8000000110dd80abc301bb340100010110dd010001010001010000012a3280
=Row_takes_several#ab7ea456 c746b208 512 1b74804e7480000080
=check_whole_line#466f3cb1 a2c9540d 32 cb10801b748075c28000020100000110dd8010dd0100000110dd801b74800000010001801b7487000287825101cb10011b740110dd01000001bb34871b7480000001000080000001
=handle_completions#52634ef4 2b59a976 32 cb10800001801b7487000287000101000187000287000101bb348700018010dd80cb10011b74013e80012a320100020100020100000100020100010100020100010100020100010100010100010100010110dd011b74012a32013e8001412e01000201000101abc301bb340100010110dd0100010100010100010110dd01585b01000001000001000001000080000001
=match_words#c5249464 9fc4d81c 32 585b801b7487c64187585b801b7484cb1083000783000101cb10801b7480abc380585b80000001abc38000018000000100017f1b7481abc37fbb347f000001bb34832a3201000001000080
=options_in_scope#9c18a0be 28a775e9 64 0001801b74833e8083585b81000180000283000180bb348100010110dd800001800001010001801b7487c641872a3280
@std/cli_syntax
=find_subcommand#5e4c1559 26e43ebd 64 10dd80abc3801b7480000001585b801b748610dd8600028400007ebb348600007e
=scope_of#5d7ef603 deac5313 128 000180cb108310dd83cb10811b748110dd810001810002830001811b748810dd880002860001821b7484bb348210dd82000101000182bb34881b7483bb3481000080
=split#11674b15 1c3908da 32 12168010dd800001800001801b74841b7483f0807f0002830001010002830001013e808300027f3e800112e37fcb107ff5787ff0807f00017fabc382585b804ee3801b748210dd80000101bb3480000180000180000182000183000183000183bb3483000080
@std/format
=every_record_get_from_for_Coded#915dd0f9 98a01ddc 32 1b74801b74012a3201f08001abc380d15a801b74803e8080585b801b74821b7482abc3821b7482abc3010001010001010001016b7882cb10011b7401000101000101000482cb10791b7401000101000179abc379000101cb10791b7479000279000101000279000201000101cb10791b7401000101000179585b79000179000279000101cb107b1b740100010100017babc37b000101cb107b1b747b00027b00010100027b000201000101cb107b1b740100010100017b585b7b00017b00027b000101cb10801b7401000101000180abc380000101cb10801b7401000201000101000280000280000101cb10801b7401000101000180585b80000180000280000101cb1080e06601f57801000101000101abc301000101000181bb348100010100028010dd8010dd8010dd8010dd0100010100010100018010dd80cb10011b7401585b0100010110dd8000017910dd8000018010dd0100010100018010dd8000017b10dd8000018010dd0100010100018010dd8000018010dd0100010100018000010100010100010110dd80000180000101585b01000101000080
=every_variant_get_under_for_Coded#f2daf514 d3af13a1 32 1b74801b74012a3201f08001cb1080000101000280abc380000180000001000280000280000280000280000180000280000280000280000280000101000280000280000280000101000280000280000280000101000180585b8010dd8000028010dd8000048010dd7e2a320110dd7e10dd7eabc37e10dd7e00017e00000100000100000100000110dd7a2a3201abc37aabc37a10dd7a00017a585b0100010110dd7aabc37aabc37a10dd7a00017a585b0100010110dd7aabc37aabc37a10dd7a00017a585b0100010110dd7a00017a00000100000100000100000100000100000110dd7d2a3201abc37dabc37d10dd7d00017d585b0100010110dd7dabc37dabc37d10dd7d00017d585b0100010110dd7dabc37dabc37d10dd7d00017d585b0100010110dd7d00017d00028000018000010110dd800000800000010000010000010000010000010000010000012a3201000001
@std/hint
=cold_path#9b73da66 00000000 65536 000080
=no_inline#bdc64ade 00000000 1048576 000080
@std/io
=Printer_add_when_full#ee891a5f f6e1ac33 131072 abc3806a9080abc380000180000001000080000001
=Printer_flush#1e789cd6 587dfd9a 262144 abc38010dd0100010110dd8010dd8030fd01000080
=Reader_each_line#8fd762ed 312108df 32 000180abc39b00019b00018700019b10dd9bcb10871be587f08001abc38700018700010110dd871b7487abc387000187000101bb3487000181000101ba6a9b000180303e9b000201b63a01585b01585b0100029ba83b9b00019b10dd9b10dd9babc39babc380000101000180000180abc39b000101abc39b00019b00017c00019babc39b10dd9babc39b00019b00010100019b00019b43af0110dd9bbb349b04ab012a328004ab01
=Reader_fill_slow#3e10b114 c6f3799b 256 00028042c97554c880bb348010dd801b747b0001010001801b7482abc38010dd80bb3480000001000080
=Reader_position#c9986f33 c2258c71 262144 97f880
=Reader_read_chunk#5af0557d c4786cd3 256 abc38030fd01000280cb1080000001ae92801b7480abc380f62f80a8ff7ffcdf8082510110dd01bb340110dd0100010100010130fd0130fd01
=next#6daa90de 8043b997 256 10dd8010dd807b81801030801b74790001799a5580cb1080cec48000018000010100010100010100010100000100010110dd808611800001803e800100010100010110dd0110dd013e800100010110dd01000101000101000101000101cb1001cb1001cec40100010100010100010100010100010100000100010110dd0100010100010110dd800000800000019fbd01000001000001000001000001000001000001000001
=with_stdout#0f9ca7f4 56735fc4 131072 93a280abc380000180000101c6417310dd8000018000010110dd8000018000010110dd80abc380000080000001000001
@std/parallel
=zeros#36e59aa0 b4a98213 32 0001801b748cc6418c000080
=zeros#b97361f4 b4a98213 32 0001801b748ec6418e000080
=zeros#de657585 b4a98213 32 0001801b748dc6418d000080
@std/prelude
=Bytes_find#318fd9d7 304e1fde 524288 1b74801b747d10dd69000168ee00677fbb7d00017d1b748510dd8538b964e04085cad97d00017da8bc6371fc63ae926300017dbb34811b748910dd8938b97fe040895f7b8131057ef57880000179bc7f80702777000176000172000080
=Bytes_find_by_lanes#c5cb509b 203b18ad 64 10dd80000001c78a8000000110dd80909d80abc30110dd01cb10011b740110dd013116016a690100010110dd016a6901000101000201000001000001bfb480bb3401cb1080585b7def2a7f5da07f1b748592fc8538b901e04085f0807f1b748592fc8538b901e0408562bd7f1b748592fc8538b901e04085f0807f1b748592fc8538b901e04085b7157fcb10740001011b740192fc0138b901e04001f080011b740192fc0138b901e0400162bd0100017400017fa83b80a3b880fa757d34507d10dd7d31167d6a697d00017410dd016a690100010100027dcb107dcb100100010100020110dd7d00017d9a627400017f10dd8000017d10dd7f00017fabc301000101000101000080
=Bytes_find_in#3f42f744 dd8dc734 32768 1b74801b748010dd7d00016fee007d7fbb7f0001801b7488b75d88000188000101cfde8838b983e04088cad980000172a8bc8071fc01ae9280000180bb34011b7401b75d01000101000101cfde0138b901e040015f7b01310501f57801000101bc7f01702701000101000101000080
=Bytes_find_last#6553af4b 5760d688 64 1b74801b748010dd01000101ee000154c0800001801b748810dd8838b901e04088cad980000180190f01f0800171fc01cb100100010100010110dd8010dd01000001000001000080f08001bb34011b740110dd0138b901e040015f7b0156e60100000100000110dd010000011b7401725d01c42101000101
=Bytes_int_by_words#b349f68d 1361bb06 1024 303e80cb100186c80100010161ab0110dd011b7401503f0100010161ab0110dd0100010100010110dd0181c201000101000101503f0100010161ab0110dd0100010100010110dd010b600100010100010110dd01000101000001cb1080cb107c00027ce6817c00010161ab7c10dd7c00017c000001cb107f33ef7f1b747f1b747f00010159407f10dd7fc93b7f000180cb1080909d80c93b8000010110dd8000018000010110dd80e76b80000080000001000001000001
=Bytes_is_utf#36479d57 28170a05 262144 abc3800000802a3201
=Bytes_parse_any_digits#a853157b 0b24ce05 256 10dd800000010001801b74867c1385c93b841b748527898382188500018500010110dd851b7485bc938575a10100000132d801bb3485000001000080
=Bytes_quick_int#93b3fae6 a5684235 262144 10dd801b7480000069cb108033ef801b74801b748000016f59408010dd803f52802a3270
=Bytes_span#d5b3fbc9 3cd1e861 32768 1b74801b747810dd6d000101ee006d7fbb780001781b7480b75d80000180000101cfde8038b901e04080cad978000178a8bc0171fc01ae9201000178bb34831b748bb75d8b00018b000101cfde8b38b901e0408b5f7b83310501f57883000180bc7f8270277900010100017910dd8000010100018010dd80662b800000802a3201
=Bytes_strip_suffix#ee20b2ae 553a35ed 524288 cb1080f0808000028042c97e00007e
=Bytes_utf#caf78742 65965512 262144 3e8080000080000001
=Chars_all#e0ffdfbb 0628ae9c 8192 000180abc385cb1084cb1084cb1084cb100110dd8410dd8410dd84cb1084cb1001cb1084cb1001cb1084cdcb010001840001840001848e5284000001000080
=F64_cos#d6c9c0b3 fa6cbc72 65536 000280a9e48000028000017a000280a9e48000028072ef01565001852001746480d94080a2e87e5b577e035a8000017e51e57e000080
=F64_hypot#afaec856 fa103f4b 4096 9ec0801b74801b748000018028da805a9b80546680000001000080
=F64_sin#1d267d0f fa6cbc72 65536 000280a9e48000028000017a000280a9e48000028072ef01565001852001746480d94080a2e87e5b577e035a8000017e51e57e000080
=Heap_clear#acaaf882 00000000 65536 000080
=Heap_new#b919ab2b 00000000 2048 000080
=Heap_pop_value#a339ef8a 816a1d2e 524288 1b7480f0808000016510dd8010dd8000007b00017ff4b384b931840001761b748310dd827d977b000182000184278984f4b37fbc937b00017f1b74805fdb800001741b748010dd7f7d977300017f00018000028000017c00007f000065
=Heap_push_value#0f27a528 4ee05454 2097152 f080801b74825fdb820001771b748210dd7f7d977a00017f000182000282000181000080
=Heap_push_value#c885e718 4ee05454 65536 f080801b74805fdb010001011b740110dd017d9701000101000101000201000101000080
=Int_ilog#9ca84a9e b5b46cba 131072 9fb080
=Int_max_value#405fece4 00000000 131072 000080
=Int_with_commas#a9b94783 62aef67a 4096 30fd80
=Int_with_noun#f0aa4567 3cc6868c 4096 10dd8004ba6810dd80e21501e21580
=List_filled_with_copies#675685c0 320fb825 16 0001801b748cbb348c000080
=List_filled_with_copies#76615e60 320fb825 32 0001801b748fbb348f000080
=List_followed_by#50c4b6f5 00000000 4096 000080
=List_shrink_to_fit#2c2cea0f 00000000 65536 000080
=List_shrink_to_fit#b4b08d3b 00000000 65536 000080
=List_shrink_to_fit#c60b85db 00000000 65536 000080
=Map_clear#74f88bae 5c146f1a 65536 1b74801b7473645273000173000280000073000080
=Map_clear#e0e884d8 5c146f1a 8192 1b74801b746f64526f00016f00028000006f000080
=Map_find#014faa82 eb2b450b 256 1b74800001011b740110dd01000101bb340100010100000178a58010dd80585b8043af01000180abc301585b0143af0178a501abc30100010100010100000124e780cad97ac93b7a000101a3b88000010100018000048000007a000080825101000101000101000001000001
=Map_find#2c70ec93 eb2b450b 4194304 1b74800001751b747810dd77000175bb347600017000007578a58010dd80585b8043af01000180abc301585b0143af0178a501abc30100010100010100000124e780cad980c93b80000101a3b87300015d00017300048000008000007382515d00010100015d00005d000001
=Map_find#45acec47 8c3a0502 16384 1b74800001801b748100027e000179bb347d00018000008078a57410dd74585b7443af01000174abc301585b0143af0178a501abc30100010100010100000124e774d2606cc93b6c000101a3b87400010100017400047400006c000074825101000101000101000001000001
=Map_find#547bcaad d5a099e4 2097152 1b74800001701b74753e8074000162bb347400017000007078a58010dd80585b8043af01000180abc301585b0143af0178a501abc30100010100010100000124e780599b7fc93b7f00015ea3b87c00017000017c00048000007f00007c82517000016c00016e000070000001
=Map_find#643cedb4 d5a099e4 2048 1b748000017d1b747f3e807e000101bb347e00017d00007d78a57f10dd7f585b7f43af0100017fabc301585b0143af0178a501abc30100010100010100000124e77f599b78c93b78000101a3b87e00016c00017e00047f00007800007e82516c00010100016c00006c000001
=Map_find#966b9e02 d5a099e4 256 1b748000017d1b74803e808000017cbb347f00017900007d78a57f10dd7f585b7f43af0100017fabc301585b0143af0178a501abc30100010100010100000124e77f599b7fc93b7f000101a3b87800017000017800047f00007f000078825170000101000170000070000001
=Map_find#d7c2cc5b 8c3a0502 131072 1b748000016e1b7472000271000169bb347100016d00006e78a58010dd80585b8043af01000180abc301585b0143af0178a501abc30100010100010100000124e780d26080c93b80000101a3b87300016e00017300048000008000007382516e00016e00016600006e000001
=Map_find_room_by_probing#45941139 83fbf4f0 8192 0f7880585b7e78a580585b8043af014a6d8078a57946ba79000079abc380abc301585b0143af01585b010004800000010000802a3201000001
=Map_find_room_by_probing#4646eda5 83fbf4f0 2048 0f7880585b8078a580585b8043af014a6d8078a57d46ba7d00007dabc37fabc301585b0143af01585b0100047f00000100007f2a3201000001
=Map_find_room_by_probing#df00bf61 83fbf4f0 128 0f7880585b7f78a580585b8043af014a6d8078a57c46ba7c00007cabc37fabc301585b0143af01585b0100047f00000100007f2a3201000001
=Map_keys#64913cd2 320fb825 256 0001801b7486bb3485000080
=Map_keys#db9e863a 320fb825 4096 0001801b7488bb3488000080
=Map_new#52cf722f 00000000 2048 000080
=Map_new#8c2f994c 00000000 4096 000080
=Map_new#e0ce8907 00000000 2048 000080
=Map_probe#8d54a152 ecea4d65 16384 43af801b7480aad68078a5800001011030801b7480000080000001599b7a3f527a3f7e6a000001
=Map_probe#c19300c3 ff391fb3 512 43af801b7480aad68078a57c00010110307c1b747c00007c000001d2607f3f527f3f7e01000001
=Map_probe#f129f42e 0bb2b497 2048 43af801b7480aad68078a5800001011030801b7480000080000001cad9013f52013f7e01000001
=Map_put#019df4fe abdf936e 524288 cb10802a32011b74800001741b74783e8078000101bb347800017410dd740001011b747400017378a58010dd80585b8043af0124e780599b5ec93b0100015ea3b88000017200018010dd8000010110dd801b7480000273c45380645273000280000180a38f740001010001740005800001018cf58000bd74000180000080000001000001
=Map_put#57d998c7 abdf936e 32 cb10802a32011b748000017e1b74833e8082000101bb348200017e10dd7e0001011b747e00017e78a57e10dd7e585b7e43af0124e77e599b01c93b01000101a3b87e00017500017d10dd7e00010110dd7e1b747d000201c4537d64520100027d00017da38f790001010001790005800001018cf57d00bd79000180000080000001000001
=Map_put#61e8ca56 abdf936e 1024 cb10802a32011b748000017d1b74803e807e000101bb347e00017d10dd7d0001011b747d00017d78a57f10dd7f585b7f43af0124e77f599b01c93b01000101a3b87f00016c00017f10dd7f00010110dd7f1b747f000201c4537f64520100027f00017fa38f760001010001760005800001018cf57f00bd76000180000080000001000001
=Map_put#7bbe3691 cbac47ef 65536 cb10802a32011b748000017d1b748010dd7f000178bb347f00017c10dd7d0001781b747c00017c78a57f10dd7f585b7f43af0124e77fcad979c93b79000101a3b87f00016a00017f10dd7f00017910dd7f1b747f000201c4537f64520100027f00017ea38f7700010100017700058000017b8cf57e00bd77000180000080000001000001
=Map_put#f6a83158 ab9f33e2 8192 cb10802a32011b74800001801b748100027d000101bb347d00018010dd800001011b748000018078a57410dd74585b7443af0124e774d26001c93b01000101a3b87400010100017410dd7400010110dd741b7474000201c45374645201000274000174a38f6f00010100016f0005800001018cf57400bd6f000180000080000001000001
=Map_reserve#8466f5fe 84cc1651 2048 cb108000007e993a7ecb10740e6f74000201c453746452010002741b74741b74742a327422880100007e
=Map_room_for#a9732bdd 5e393482 2048 e26580
=Map_set#5006a091 ab9f33e2 2048 cb10802a32011b748000017a1b747e00027e000101bb347e00017a10dd7a0001011b747a00017a78a58010dd80585b8043af0124e780d26001c93b01000101a3b88000017300018010dd8000010110dd801b7480000201c4538064520100028000017fa38f770001010001770005800001018cf57f00bd77000180000080000001000001
=Map_set#8eeed642 cbac47ef 256 cb10802a32011b748000017f1b748410dd83000101bb348300017f10dd7f0001011b747f00017f78a57c10dd7c585b7c43af0124e77ccad901c93b01000101a3b87c00010100017c10dd7c00010110dd7c1b747c000201c4537c64520100027c00017ca38f790001010001790005800001018cf57c00bd79000180000080000001000001
=Set_add#24a23de4 28170a05 2097152 abc38000007f2a327c
=Set_add#94902922 28170a05 4194304 abc3800000802a3272
=Set_add#a946ac48 28170a05 8192 abc3800000012a3280
=Set_add#d19b6440 28170a05 2048 abc3800000782a3280
=Set_clear#2d246c0e 4f99c18e 65536 2a3280
=Set_clear#90ecee49 4f99c18e 8192 2a3280
=Set_extend#21f580cd b4a98213 1024 0001801b7483c64182000080
=Set_extend#8592823e b4a98213 2097152 0001801b7483c64182000080
=Set_keys#73fb8379 4f99c18e 4096 2a3280
=Set_new#0f6175ef 4f99c18e 4096 2a3280
=Set_new#d330ba33 4f99c18e 2048 2a3280
=Set_of#edff9de6 da261cfa 1024 43af801b74873e808710dd82c8c480bb3487000080
=Set_put#080277aa 738c4209 524288 136280
=Set_put#413eab12 738c4209 65536 136280
=Set_put#a30a9257 738c4209 8192 136280
=Set_put#d3461b4e 738c4209 1024 136280
=Slice_all#5d2af829 38b55e9b 2048 0001801b748010dd80bb3401000080000001
=Slice_all#8264dc04 3cf6e3e1 4096 0001801b748a1b748abb348a000001000080
=Slice_all#970db45a 5d486a3b 2048 0001801b74803e8080bb3401000080000001
=Slice_all#a1360b28 38b55e9b 4096 0001801b748410dd83bb3483000001000080
=Slice_all#f59f819a 38b55e9b 16777216 0001801b748310dd83bb3482000080000078
=Slice_any#2258c0e5 0e95ed2a 131072 0001801b748410dd8310dd83585b80000182000283000001bb3483000080
=Slice_any#94b8fc97 b5d19281 524288 0001801b74822ae38100007fbb348000007d
=Slice_any#96a62722 bbc53896 1024 0001801b748210dd8200007ebb348100007e
=Slice_any#98b4fc5b e6f471de 2097152 0001801b748175c28000007fbb347e00007d
=Slice_any#cfe1ca73 14ea2b65 4096 0001801b748a1b748a000001bb348a000080
=Slice_any#e4718d98 8e672b92 32 0001801b74873e8087000001bb3487000080
=Slice_any#ef9d7fe7 bbc53896 4096 0001801b748a10dd8a000001bb348a000080
=Slice_any#f2cbdbe9 bbc53896 262144 0001801b748210dd82000080bb348000006d
=Slice_are_runs_mixed#0491c40e 9e58d13d 2048 ec0e801b74801b740100007966418010dd807d970100018000028076510110dd017d97010001013a6001000080
=Slice_are_runs_mixed#112f1867 c84d4c06 8192 ec0e801b74801b7401000078664180cda880000077
=Slice_are_runs_mixed#68b8f869 9e58d13d 65536 ec0e801b74801b740100007666418010dd7b7d977800017b00028076517f10dd7d7d977900017d3a607f00007b
=Slice_are_runs_mixed#f2152c1c cd44e61e 1024 ec0e801b74801b7401000077a04380cdcb017d9780000280e44374cdcb017d97743a6074000080
=Slice_best_simd#68bc7915 89691481 256 43af8054c8831b748c6d978ccdcb017d978c00028cbb348a00018bbb348cbb3482f080801b748a00028acdcb017d978a00028a00018500018abb348a1b74886d9788cdcb017d9788000288bb3482000188bb34881b74866d9786cdcb017d9786000286bb347a000186bb34861b7486000286cdcb017d9786000286000180bb3486000080
=Slice_best_simd#6c50560a 1c57b236 16384 43af8054c8831b748b46ba8b0001827d978b10dd8b00018b10dd820001817d977f10dd8200017f10dd810001807d977d10dd8100017d000280cdcb017d978000018000028bbb348a000188bb348bbb3481f080801b748a10dd8a0001817d978a10dd8a00018a10dd8100017e7d978010dd8100018010dd7e0001757d977e10dd7e00017e000275cdcb017d977500017500028a000187000189bb348a1b748846ba880001837d978810dd8800018810dd830001827d977f10dd8300017f10dd820001817d977d10dd8200017d000281cdcb017d9781000181000288bb3486000186bb34881b748646ba860001807d978610dd8600018610dd8000017f7d977e10dd8000017e10dd7f00017d7d977d10dd7f00017d00027dcdcb017d977d00017d000286bb3484000184bb34861b748610dd860001827d978510dd8600018510dd820001817d978010dd8200018010dd8100017f7d977f10dd8100017f00027fcdcb017d977f00017f000286000183000185bb3486000080
=Slice_bucket_for#125cdf75 10e39cfc 2048 c641801b7485ba728410dd827d977e000182f0c584000080
=Slice_copy_each_from#302fd09a 47e387cb 32 585b801b748bbb348b000080
=Slice_copy_each_from#614c27b5 47e387cb 32768 585b801b748cbb348c000080
=Slice_copy_each_from#78fb6792 47e387cb 16 585b801b7489bb3489000080
=Slice_copy_each_from#87a72b8c 47e387cb 4096 585b801b748dbb348d000080
=Slice_copy_each_from#8ed39dcb 47e387cb 512 585b801b748cbb348c000080
=Slice_copy_each_from#ee2d320d 47e387cb 8192 585b801b748abb348a000080
=Slice_copy_each_from#f74a54c2 47e387cb 32 585b801b7489bb3488000080
=Slice_find_buckets#0ea55cc7 6d473e85 4 585b8093a2913f7e911b7495ba729410dd937d97910001931f889410dd937d97920001931f889410dd937d97910001931f889410dd927d9791000192f0c5943130910001801b7480403001000080
=Slice_flatten#9f0c6171 320fb825 32 0001801b748cbb348c000080
=Slice_group_by_bucket#7087942b a3d4db4f 4 f10c801b7495cb10951b74950001957462950001801b748701ce870001801b7495cb10951b7495000195df6f951b749500019583b8952a3280
=Slice_insertion_sort_by_shifts#424ae9de d915745f 256 585b801b7483f578820001817d977d10dd8200017d10dd810001817d970110dd81000101000281cdcb017d9781000181000282f0807f1b7483f578830001827d978010dd8300018010dd820001827d970110dd82000101000282cdcb017d9782000182000283f0808200017fbb3482000080
=Slice_insertion_sort_by_shifts#6d5baf69 19868dba 32768 585b801b748854c88810dd857d9784000185000288f080861b748b54c88b10dd877d978700018700028bf0808a000186bb3488000080
=Slice_insertion_sort_by_shifts#6e4808a9 be89c006 2048 585b801b7488c61687cdcb017d9787000287f080801b7486c61686cdcb017d9786000286f08086000180bb3487000080
=Slice_insertion_sort_by_shifts#729624b0 ea7506b5 8192 585b801b748854c888f080871b748c54c88cf0808b000187bb3488000080
=Slice_insertion_sort_by_shifts#84ce1d7d ea7506b5 256 585b801b748554c885f080801b748454c883f08082000180bb3485000080
=Slice_insertion_sort_by_shifts#999b298f ea7506b5 2048 585b801b748754c887f080791b747d54c87df0807c000179bb3487000080
=Slice_insertion_sort_by_shifts#99d21102 ea7506b5 8192 585b801b748354c882f080781b747a54c878f08078000178bb3482000080
=Slice_insertion_sort_by_shifts#ee00a148 19868dba 16384 585b801b748854c88810dd887d9782000188000288f0807e1b747e54c87d10dd7d7d977800017d00027df0807300017ebb3488000080
=Slice_is_sorted#b0019e98 10765772 4194304 0001801b7483e76b81cdcb817d9701000281bb3481000001000080
=Slice_is_sorted_by#db074cd8 10765772 4096 0001801b748ae76b8acdcb8a7d970100028abb348a000001000080
=Slice_join_strs#0d181f9d aff00d68 4096 0001801b7482cdd2800001801b74821b748010dd721b7472000172000101000172bb3480000080
=Slice_leading_run#0e47a56c 8e77e8b8 16384 1216800000010001801b748954c88910dd897d9787000189a3b889000180bb34890001781b748000008000017a1b747b54c87b10dd7a7d977a00017aa3b87b00017abb347200016300007a
=Slice_leading_run#16019b57 d9a8103a 8 1216800000010001801b7481d85b810001807d977e10dd8100017e000280cdcb017d978000018000028110dd7d00017d7d970110dd7d00010100027dcdcb7d7d970100017d00027d00017d10dd800001807d970110dd80000101000280cdcb807d9701000180000180a3b881000180bb347d0001011b74800000790001801b7484d85b840001847d978010dd84000180000284cdcb017d978400018400028410dd800001807d970110dd80000101000280cdcb807d970100018000028000018010dd840001847d970110dd84000101000284cdcb847d9701000184000184a3b884000180bb3484000101000080
=Slice_leading_run#16cdc6af d59cf346 32 1216800000780001801b7486f5788600017f7d978510dd8600018500027fcdcb017d977f00017fa3b886000180bb34850001781b748000007e00017d1b7481f578810001817d977d10dd8100017d000281cdcb017d9781000181a3b88100017dbb348100010100007d
=Slice_leading_run#19d669f4 64fd1246 64 1216800000010001801b7489116d89000176bb34890001801b74800000800001011b7401116d01000101bb3401000101000001
=Slice_leading_run#313d9538 24cf1c2e 16 1216800000010001801b748cf5788c00018c7d978010dd8c00018010dd8c00018c7d970110dd8c00010100028ccdcb017d978c00018ca3b88c00017ebb348c00017e1b74800000800001011b7401f578010001017d970110dd0100010110dd010001017d970110dd01000101000201cdcb017d9701000101a3b801000101bb3401000101000001
=Slice_leading_run#32570b71 64fd1246 128 1216800000730001801b748a116d8a00017bbb348a00017f1b74800000800001011b7401116d01000101bb3401000101000001
=Slice_leading_run#360e1c5d 64fd1246 1024 1216800000010001801b748a116d8a000175bb348a0001801b74800000800001731b7475116d75000173bb3473000101000073
=Slice_leading_run#72b2bc74 64fd1246 8192 1216800000010001801b748d116d8d00017fbb348d00017c1b74800000800001771b7477116d77000177bb3401000101000077
=Slice_leading_run#7af1b304 d2188523 1024 12168000006e0001801b7487c61687cdcb017d9787a3b887000180bb34870001791b74800000800001771b7477c61677cdcb017d9777a3b877000177bb3401000101000077
=Slice_leading_run#7b743422 64fd1246 256 1216800000010001801b7482116d82000180bb34800001011b74800000800001011b7401116d01000101bb3401000101000001
=Slice_leading_run#bc447827 8e77e8b8 8192 12168000006d0001801b748a54c88a10dd8a7d978200018aa3b88a00017fbb348900017d1b748000008000017a1b747a54c87a10dd7a7d977900017aa3b87a00017abb347400010100007a
=Slice_leading_run#d99c0e13 4201cd91 256 1216800000010001801b7487f8fd87cdcb017d97870002875ac886cdcb867d97010002860001865ac880cdcb807d9701000180a3b887000180bb34860001711b74800000800001791b7479f8fd79cdcb017d97790002795ac879cdcb797d97010002790001795ac801cdcb017d9701000101a3b879000179bb3401000101000079
=Slice_leading_run#daf94504 64fd1246 8192 1216800000010001801b7482116d82000180bb34800001011b748000007f00017d1b747e116d7e00017dbb347b00010100007d
=Slice_leading_run#f55a212a 64fd1246 16 1216800000010001801b748c116d8c00017bbb348c00017f1b74800000800001011b7401116d01000101bb3401000101000001
=Slice_merge#05eddec7 8cdac8a3 65536 585b80000280ecbf7d1c097b1b7485ba498510dd847d97840001848bbf8510dd847d9784000184bc1c8554c87b54c87b30fd01c5ef801b748b00018b1b748c1b748b10dd8a7d978800018a00028b3f7e893f7e8b171680585b7f000080
=Slice_merge#0e621ab4 8cdac8a3 4096 585b80000280ecbf7b1c09791b747eba497e10dd7e7d977600017e8bbf7e10dd7e7d977700017ebc1c7e54c87954c87930fd01c5ef801b748c00018c1b748f1b748d10dd8d7d977f00018d00028d3f7e8d3f7e8c171680585b77000080
=Slice_merge#6e3cb1ec 3778cab7 32 585b80000282ecbf811c09801b74851fce8554c88054c88030fd01c5ef801b74820001801b74851b74853f7e853f7e80171680585b7e000080
=Slice_merge#b8846500 5bfc2ef7 8 585b80000282ecbf821c09801b748882dd880001877d978410dd8800018410dd870001877d970110dd87000101000287cdcb017d97870001876fa2880001877d978410dd8800018410dd870001877d970110dd87000101000287cdcb017d9787000187bc1c8854c88054c88030fd01c5ef801b74800001011b740110dd010001017d970110dd0100010110dd010001017d970110dd01000101000201cdcb017d97010001010002013f7e013f7e01171680585b01000080
=Slice_merge#ba32479a 8c6a5cc4 64 585b80000281ecbf7f1c097d1b748282dd8200017c7d978110dd8200018100027ccdcb017d977c00017c6fa28200017d7d978110dd8200018100027dcdcb017d977d00017dbc1c8254c87d54c87d30fd01c5ef801b74880001881b748a10dd890001807d978910dd89000189000280cdcb017d97800001800002893f7e893f7e88171680585b76000080
=Slice_merge#d4550584 3778cab7 32 585b80000282ecbf811c097f1b74871fce8654c87f54c87f30fd01c5ef801b74860001851b74881b74873f7e863f7e85171680585b7b000080
=Slice_merge#f1b5d18d 8637511a 2048 585b80000280ecbf7c1c097a1b74801c2e7fcdcb017d977fb4cb7fcdcb017d977fbc1c7f54c87a54c87a30fd01c5ef801b74890001891b748c5ac88acdcb017d978a00028a3f7e8a3f7e89171680585b75000080
=Slice_merge#f9999cb5 3778cab7 16384 585b80000282ecbf821c09811b74891fce8954c88154c88130fd01c5ef801b74830001821b74871b74873f7e863f7e82171680585b7c000080
=Slice_merge_pass#18c0d20c a85c2218 65536 585b801b7483821f82cb108254c88010dd787d97780001787479800001820002821b7482585b80000182000282d7108195b880000282585b7bd71082585b8095b8801b748756218710dd867d97850001868bbf8710dd867d9785000186250f8710dd867d97850001868bbf8710dd867d978500018667a98746ba802a7e80000101000280000180585b01000180000182bb3482000080
=Slice_merge_pass#4031ab3c a85c2218 2048 585b801b7483821f82cb108254c88110dd817d977c0001817479810001820002821b7480585b7b000180000282d7107f95b87e000282585b81d71080585b7d95b87e1b748456218310dd837d97790001838bbf8310dd837d9779000183250f8310dd837d977a0001838bbf8310dd837d977a00018367a98346ba7e2a7e7e00010100027e00017e585b0100017e000180bb3482000080
=Slice_merge_pass#9cd1bc19 d01e3630 16384 585b801b7483821f82cb108186e27e0001810002821b7481585b7e000181000282d7108195b880000282585b7cd71081585b7e95b8801b74875cc48646ba802a7e80000101000280000180585b01000180000181bb3482000080
=Slice_merge_pass#9e2c8ee8 d01e3630 32 585b801b7483821f82cb108186e2800001810002821b7481585b80000181000282d7108095b87d000282585b7dd71081585b8095b87d1b74825cc48146ba7d2a7e7d00010100027d00017d585b0100017d000181bb3482000080
=Slice_merge_pass#a641289e f28704c7 64 585b801b7484821f83cb1082f5787f00017d7d977d10dd7f00017d00027dcdcb017d977d00017d74797f0001820002831b7482585b7e000182000283d7108195b880000283585b7ed71082585b8095b8801b74850b3a850001807d978410dd85000184000280cdcb017d97800001806fa2850001807d978410dd85000184000280cdcb017d97800001807448850001807d978410dd85000184000280cdcb017d97800001806fa2850001807d978410dd85000184000280cdcb017d978000018067a98546ba802a7e80000101000280000180585b01000180000182bb3483000080
=Slice_merge_pass#b27b7d53 a8209c76 1024 585b801b7483821f82cb1082c61681cdcb017d97817479810001820002821b7481585b80000181000282d7107e95b87c000282585b7ed71081585b8195b87c1b7482167081cdcb017d9781b4cb81cdcb017d9781c03a81cdcb017d9781b4cb81cdcb017d978167a98146ba7c2a7e7c00010100027c00017c585b0100017c000181bb3482000080
=Slice_merge_sort#1895d515 cd4924c4 16 585b801b74870a4086d710800001801b74854e6685184583585b830001850001801b74820001801b748274218054c8801716800001800001010002800001011b7482f0738100018000018095b880000080
=Slice_merge_sort#4c2ee9df a536ca59 2048 585b801b7488e9228810dd877d9786000187c3c788d710800001801b748c4e668c1b748c10dd8b7d978a00018b70278c10dd8b7d978a00018b70278c10dd897d978700018970278c10dd8b7d978a00018b70278c10dd8a7d978a00018a70278c10dd8b7d978800018b43af8c585b8800018c0001801b74830001821b748674218554c88617168610dd817d978000018100028600018500017b00028500017b1b7488f0738700018500018595b882000080
=Slice_merge_sort#54585be2 21db7318 16 585b801b7486aa46860001857d978410dd86000184000285cdcb017d9785000185c3c786d710800001801b74884e668810dd880001867d978610dd88000186000286cdcb017d97860001868251880001867d978610dd88000186000286cdcb017d97860001868251880001867d978710dd88000187000286cdcb017d97860001868251880001867d978610dd88000186000286cdcb017d97860001868251880001867d978710dd88000187000286cdcb017d97860001868251880001867d978710dd88000187000286cdcb017d978600018643af88585b7f0001880001801b74820001801b748274218154c88169d9810001807d977e10dd8100017e000280cdcb017d97800001800002810001810001010002810001011b7484f0738300018100018195b880000080
=Slice_merge_sort#5e9d0095 cd4924c4 2048 585b801b74860a4086d710800001801b748a4e6689184589585b800001890001801b74820001811b748474218354c88317168300018300016d00028300016d1b7486f0738500018300018395b881000080
=Slice_merge_sort#75705682 a536ca59 2048 585b801b7487e9228610dd867d9781000186c3c786d710800001801b74864e66861b748410dd847d977f00018470278410dd847d977e00018470278410dd847d977e00018470278410dd847d977f00018470278410dd847d977e00018470278410dd847d977e00018443af84585b840001860001801b74820001801b748274218154c88517168510dd857d977e00018500028500017d00017f00028100017f1b7480f0737f00017d00018195b880000080
=Slice_merge_sort#defd85d5 91f78538 512 585b801b74870da186cdcb017d9786c3c786d710800001801b74864e66865ac883cdcb017d978387d583cdcb017d978387d583cdcb017d978387d583cdcb017d978387d583cdcb017d978387d583cdcb017d978343af83585b840001860001801b74820001801b748274218054c881df2c81cdcb017d97810002810001800001770002800001771b7483f0738100018000018095b880000080
=Slice_order_first_run#135f0db8 4642c469 256 1216800002802a3280
=Slice_order_first_run#17a2795f 4642c469 4096 1216800002802a3280
=Slice_order_first_run#4b5d50b8 4642c469 1024 1216800002802a3280
=Slice_order_first_run#5390220e 4642c469 512 1216800002802a3280
=Slice_order_first_run#734af092 4642c469 8192 1216800002802a3280
=Slice_order_first_run#b512d9a7 4642c469 4096 1216800002802a3280
=Slice_order_first_run#f3a1219b 4642c469 256 1216800002802a3280
=Slice_order_first_run#fdcbd1ab 4642c469 2048 1216800002802a3280
=Slice_permute_in_place#267c0efb 51bf0d26 8 0001801b748d27908d1b748de7168d000080
=Slice_permute_in_place#51d13be1 51bf0d26 256 0001801b748d27908d1b748de7168d000080
=Slice_prefetch#888c002f 00000000 1024 000080
=Slice_prefetch#b33a342c 00000000 131072 000080
=Slice_radix_pass#049b0df7 a5944176 256 c5ef801b748e9a548e10dd800000010b6f80d71074997974000001ae1380bb3480ebf480000001c06d801b748ec5498e0001801b748c01ce8c0001801b748eb1038e1b748e00018e83b88ecb1080cb10010000800001011b74011b74011b740100000170f601cb1001cb100154c8014cfb01bb3401000001
=Slice_radix_pass#65620e86 a5944176 8192 c5ef801b74909a549010dd800000010b6f80d71078997978000078ae1380bb3480ebf480000001c06d801b7490c549900001801b748e01ce8e0001801b7490b103901b749000019083b890cb1080cb10780000800001011b74011b74011b740100000170f601cb1001cb100154c8014cfb01bb3401000001
=Slice_radix_pass#d474cd4d a5944176 4 c5ef801b748f9a548f10dd800000010b6f80d71001997901000001ae1380bb3480ebf480000001c06d801b748fc5498f0001801b749001ce900001801b748fb1038f1b748f00018f83b88fcb1080cb10010000800001011b74011b74011b740100000170f601cb1001cb100154c8014cfb01bb3401000001
=Slice_radix_sort#7ed33621 30efa95f 256 000180cb1080cb1080cb1080ba4980af4a80f0800100018010dd800001011b74800000012a3280000001
=Slice_radix_sort#e51b5670 30efa95f 8192 000180cb1080cb1080cb1080ba4980af4a80f0800100018010dd800001011b74800000012a3280000001
=Slice_reverse_first#087c2e6f 52a62a5a 4096 16ba801b7480227371000080
=Slice_reverse_first#55e8fdbc 52a62a5a 512 16ba801b7480227301000080
=Slice_reverse_first#942de0f5 52a62a5a 512 16ba801b7480227301000080
=Slice_reverse_first#97a31c53 52a62a5a 8192 16ba801b7480227301000080
=Slice_reverse_first#9ad8022c 52a62a5a 2048 16ba801b7480227301000080
=Slice_reverse_first#eee84450 52a62a5a 4096 16ba801b7480227301000080
=Slice_reverse_first#fd00f2da 52a62a5a 512 16ba801b7480227301000080
=Slice_sort_by_saved_keys#2f2e9266 25864557 512 cb108000017c1b74821b7483f8fd83cdcb017d97830002835ac881cdcb817d97010002810001815ac881cdcb817d9701000181000283f08081bb348100007cabc37f00007100017f1b748c92298c585b7f1b748cbb348c30fd7f
=Slice_sort_by_saved_keys#ce238363 75749c88 16 cb108000017c1b74831b7483d85b8300017d7d978210dd8300018200027dcdcb017d977d00017d00028310dd820001827d970110dd82000101000282cdcb827d970100018200028200018210dd7e00017e7d970110dd7e00010100027ecdcb7e7d970100017e00017e000283f0807ebb348200007cabc37f00000100017f1b748c31b48c585b7f1b748cbb348c30fd7f
=Slice_sort_keyed#884b34d1 3e67bcca 512 28da804e767f10dd800001011b74803e807f00017f585b7b10dd8000018010dd0110dd01000101ba8a01000101000080
=Slice_sort_keyed#b9b0d514 3e67bcca 16384 28da804e767f10dd8000017b1b747f3e807e00017e585b7c10dd7f00017f10dd6710dd67000101ba8a67000167000080
=Slice_sort_up_integer#c9766c82 71a52160 2048 22a9804e767110dd800001801b747a3e806c00016c585b7a10dd7a00017a10dd0110dd01000101ba8a01000101000080
=Slice_sort_values#02d8a16b ee2a9368 256 cb1080585b80e5a6781b74781216780001751030761b747883b376585b0110dd761b74766d17017d970147800193a2011b74011b740110dd0110dd01000201000101cb0801f578010001017d970110dd0100010110dd010001017d970110dd01000101000201cdcb017d970100010100020100010192a301674c010002010002010001010001011b740100010143af0100010100017610dd76585b760001011b7401345001ca7701af4a01000201585b01bb340100010100017646ba780001780001010001011b7401585b011b7401df920110dd01000101ba8a01bb3401000101000101000080
=Slice_sort_values#075eb95f b48361ca 256 cb1080585b01e5a6801b748112168100017c1030801b748483b383585b8110dd831b74806d17017d970147800193a2011b74011b740110dd0110dd01000201000101cb0801c61601cdcb017d970100020100010192a301674c010002010002010001010001011b740100010143af0100010100018010dd80585b800001011b7401345001ca7701af4a01000201585b01bb340100010100018046ba8100017f00017f00017c1b747f585b7d1b747fdf927e10dd7e000179ba8a7dbb347e00017d00017c000080
=Slice_sort_values#46ebac9f cb1b6c0b 4096 cb1080585b7fe5a67c1b747c12167c00017c1030701b747383b371585b6e10dd711b74706d17017d970147800193a2011b74011b740110dd0110dd01000201000101cb080154c80100010192a301674c010002010002010001010001011b740100010143af0100010100017010dd70585b700001011b7401345001ca7701af4a01000201585b01bb340100010100017046ba7c00017c0001010001011b7401585b011b7401df920110dd01000101ba8a01bb3401000101000101000080
=Slice_sort_values#90fe345f 93e1ed8b 4096 cb1080585b01e5a6801b748012168000017d10307f1b748583b385585b8410dd851b747f6d17767d970147807693a27f1b747f1b747f10dd7f10dd76000275000175cb087f54c87e10dd7b7d977b00017b00027e00017f92a37f674c7000026f00020100016d00016f1b747600017643af6d00017600017f10dd7f585b7f00016d1b7474345074ca7774af4a74000273585b6fbb347400016d00017f46ba800001800001790001751b7479585b781b747bdf927a10dd7a000176ba8a79bb347a000178000175000080
=Slice_sort_values#a49ffd81 cb1b6c0b 256 cb1080585b7fe5a67d1b747e12167d00017d1030781b747883b373585b0110dd731b74786d17017d970147800193a2011b74011b740110dd0110dd01000201000101cb080154c80100010192a301674c010002010002010001010001011b740100010143af0100010100017810dd78585b780001011b7401345001ca7701af4a01000201585b01bb340100010100017846ba7d00017d0001780001761b7478585b761b7478df927610dd76000101ba8a76bb3476000176000176000080
=Slice_sort_values#cddf58e9 93e1ed8b 8192 cb1080585b7fe5a67b1b747e12167d00017c10307b1b747d83b37c585b7c10dd7c1b747b6d17017d970147800193a2011b74011b740110dd0110dd01000201000101cb080154c80110dd017d970100010100020100010192a301674c010002010002010001010001011b740100010143af0100010100017b10dd7b585b7b0001011b7401345001ca7701af4a01000201585b01bb340100010100017b46ba7d00017a00017c0001781b747c585b7a1b747ddf927c10dd7c000178ba8a7bbb347c00017a000178000080
=Slice_sort_values#e74b3e8f cb1b6c0b 8192 cb1080585b80e5a6011b74011216010001011030011b740183b301585b0110dd011b74016d17017d970147800193a2011b74011b740110dd0110dd01000201000101cb080154c80100010192a301674c010002010002010001010001011b740100010143af0100010100010110dd01585b010001011b7401345001ca7701af4a01000201585b01bb340100010100010146ba010001010001010001011b7401585b011b7401df920110dd01000101ba8a01bb3401000101000101000080
=Slice_sort_values#efb20981 cb1b6c0b 8192 cb1080585b7fe5a67b1b747b12167b00010110307b1b747f83b37e585b7d10dd7e1b747b6d17017d970147800193a2011b74011b740110dd0110dd01000201000101cb080154c80100010192a301674c010002010002010001010001011b740100010143af0100010100017b10dd7b585b7b0001011b7401345001ca7701af4a01000201585b01bb340100010100017b46ba7b00017b0001010001011b7401585b011b7401df920110dd01000101ba8a01bb3401000101000101000080
=Slice_try_insertion_sort#82512791 b300ffff 4 44e7801b748fcb108f0001011b740154c801f0800154c801000001c5ef01bb348f000080
=Slice_try_insertion_sort#88847779 b300ffff 8192 44e7801b7490cb109000017e1b748054c880f0807e54c87e000069c5ef7ebb3490000080
=Slice_try_insertion_sort#b336d398 b300ffff 256 44e7801b748ecb108e0001801b748954c889f0808954c880000074c5ef80bb348e000080
=Str_int_by_bytes#fbda9639 53420eb3 128 0001801b74806792801b7401abc380000101000180000080a63a011b7401000001000001
=Str_next_char#c6de41f8 e8b362df 65536 10dd8000007b1b747f3f527f75c2011b7401cb10012e1601253e010002010000012a3201
=Str_parse_any_int#1a829b24 e6c854e6 128 1b7480253e80000280cb1080000180000180909d800000010001801b74806792800000800002017d9701f04a010002011b740110dd018e5201000001000201a447013f5201
=Str_repeat#9d9cb531 f618b3a3 1024 cb108000007710dd801b74800000809f7f0195b80100010110dd010001018611010001010001015716011b7401a0f401000101000101000001
=Str_slice#beb2a7ea f2b4592c 8192 cb1080cb1080cb10803e80801b7401cb10012e1601253e010002803e80801b7401cb10012e1601253e01000280000080000001
=Str_to_int#dc019548 28170a05 262144 abc3800000802a3269
=Str_trim_end_chars#481b9cee 59dc4429 131072 0001801b748454c88457ce84000101000284f08083000080
=Str_trim_start_chars#a9429634 a8cbcff2 262144 0001801b74801b748057ce80000101000280bb3471000080
=Str_with_commas#323e20a4 03ec5cc8 4096 0001801b7480cb1080cdcb80000101000280000180bb340100010110dd80000180000101cb1080f080010002800000011b7484cb1083cdcb83000101000283bb34838f698000018000010100018093a280e85b79abc380000180000101000080
=Text_add_any_int#d4608b4b bc03e0ef 262144 49ce801375011b7480380e800b6f011b7401278901406101b39c011b7401bd3f0157bf0136e1011b7401278901e88f01c67301b39c01
=Text_add_int#b94fedba f617a545 1048576 cb10801b7480271f7f585b7c000080
=Text_lower_after#8df804d4 cff5685e 512 0001801b74826792804ee380bb3480000080
=WordParts_list#fbe7c2b9 1abea02a 2048 0001800001841b748510dd8510dd8310dd8310dd83253e83000285bb348210dd8400018054c883bb34831b748510dd8410dd8310dd8310dd83253e83000284000181bb3483000180bb34808644805a6480bb346e9def7f10dd0110dd0110dd01253e0100027f00017fbb340100016eabc36cbb340100016c00018310dd84000183000080
=add_cell#e222fd5b f94887c0 1048576 00bd8046ba801886808251692a3269000001
=array_of_copies#b2d180ca 00000000 16384 000080
=array_of_copies#e5ef4689 00000000 16384 000080
=ascii_prefix_size#0c0b6378 aeaa3175 262144 cb108030fd781b74801b747f10dd72000167ee00727fbb7e00017f1b7487cb108738b901e04087cad97f00017fa8bc0171fc01ae920100017fbb34811b7489cb108938b901e040895f7b81310501f5788100017dbc7f8070270100010100010110dd80000101000180000080
=build_table#422e48f6 59939b62 4096 43af801b748010dd8010dd8000010110dd801b7480585b7b1b748110dd81585b8143af01bb3481585b801b748f12e38f3f7e8f10dd80f43580bb34012a3201
=build_table#7f208fd2 59939b62 2048 43af801b748010dd8010dd8000010110dd801b747f585b7d1b748310dd83585b8343af01bb3483585b801b748912e3893f7e8910dd80f43580bb34012a3201
=build_table#ba28224b 59939b62 32 43af801b748010dd8010dd8000010110dd801b747f585b7d1b748310dd83585b8343af01bb3483585b801b748b12e38a3f7e8a10dd80f43580bb34012a3201
=build_table#c4df3f67 59939b62 64 43af801b748010dd8010dd8000010110dd801b747f585b7d1b748310dd83585b8343af01bb3483585b801b748a12e38a3f7e8a10dd80f43580bb34012a3201
=build_table#dfb6d506 59939b62 16 43af801b748010dd8010dd8000010110dd801b747a585b801b748610dd86585b8643af01bb3486585b801b748712e3863f7e8610dd80f43580bb34012a3201
=build_table#ed94e942 59939b62 16 43af801b748010dd8010dd8000010110dd801b747a585b801b748610dd86585b8643af01bb3486585b801b748712e3863f7e8610dd80f43580bb34012a3201
=cell_of_entry#2c7c7fca 3885f9b4 256 3e80803bab0120c1800002800001011030800001801b74856a558500008000028499c701fc4784bb3484345080bb34803c80730001800001847a0284000001
=cells_for#2e12c130 18dfdc31 8192 585b801b74831b7483000267c45383645267000283bc9382000080
=choose_index#ecc84296 f7564351 8388608 277280
=digits_to_ascii#dd655fda 268d4c75 262144 e8a1801b7486719c86000080
=each_step#46e865c4 6aed69e0 512 f42f800000809d1401
=eight_digits#3a62d901 e686137c 262144 0e9c80
=either#b5b41935 00000000 33554432 000080
=empty_proof_only#02c00ce0 00000000 4096 000080
=empty_proof_only#84a85548 00000000 524288 000080
=empty_table#c4ae253a cb5e209e 8192 70278000017f000080
=ends_of_pairs#6ddd1899 fdcefa74 2048 13fa801b74837b1682000080
=fill_cell#cae1a22a 3f90226a 16384 3e808000000115bd80
=first_candidates#16b904da 85d58736 32 312a803450809c277e1b748a92fc8a38b97ee0408aa3b87e00017ebb340100017ea3b88000007eae927e1b748892fc8838b97ee04088f0807e1b748892fc8838b901e0408852047e
=first_index_in_long#149081fe 205fa464 2048 f080801b7482bb34801b748ab75d8a00018a0001012d8f8a00018a00010147578a00018a00010147578a00018a0001019a198a000280000101bb3480bb34801b748ab75d8a00018a0001012d8f8a00018a00010147578a00018a00010147578a00018a0001019a198a00028000010100018010dd80000080bb34011b7401b75d01000101000101cfde0138b901e040015f7b01d5e601f57801000001319901
=first_index_in_long#efe429f4 64989482 16384 f080801b7486bb34851b7490b1178f00028500017fbb3485bb347b1b7485b1178500027b00016d00017b10dd8000007bbb34811b748910dd8938b97fe040895f7b81d5e67ff5787f00000131997f
=first_index_in_long#f26f7ff3 7cfafb2c 16384 f080801b7484bb34841b748e74618e000284000101bb3484bb34801b748a74618a00028000010100018010dd80000080bb34011b7401af200138b901e040015f7b01d5e601f57801000001319901
=four_digits_to_ascii#121f4ab4 35a24ced 1048576 71f8801b7485719c84000080
=hypot_in_range#42a82fbd 0bf9fbf7 4096 ff8e80
=needs_larger_table#a3ba8fd3 87bdb215 8192 19798000026fc4538064526f000080
=next_lead#27c4a160 08711906 16384 e17b8000010110308010dd800002803bab0120c180000180e76b6a99c701fc476abb346a345001bb34013c800100010100016acb1d6a0001801b7484a3b884e8658400028399c701fc4783bb348334507fbb347f3c807600017f0001837a02831b74804e748000028013757a000080
=plan_table#f67f095b 57e6c10a 8192 98d48000000100000178a58000018058f580253e80000080000001
=quick_hash_native#2acbe737 e1c1cc33 2048 9a598055c50165e501000101331480779b80779b01689e8055c50165e501000101331480779b01779b80689e8055c58065e580000180331480779b80779b01aeb080cb1080c99c807c990165e5011cd301000080
=quick_hash_native#4ff9f26e 874c574a 2097152 9a598055c50165e501000101331480779b80779b01689e8055c50165e501000101331480779b01779b80689e8055c58065e580000180331480779b80779b01689e8055c50165e501000101331480779b01779b80aeb080cb1080c99c017c998065e5801cd380000080
=quick_hash_native#52bdaf92 941ad7cc 131072 b3148065e501320d80ee007d1b747da47c6965e569bb34696d3f7d65e57d00017dcb107fd2e87f65e57f00017f1b7471d5ee7165e57100017155c50165e50100010100017100017fdf6680cb1001c99c017c998065e5011cd380000080
=quick_hash_native#5ea7c945 e6c000c4 4194304 9a598055c50165e501000101331480779b80779b01aeb080cb1080c99c807c990165e5011cd301000080
=quick_hash_native#b4bb9b2e dfc4f138 512 a0c58055c50165e501000101331480779b80779b01aeb080cb1080c99c807c990165e5011cd301000080
=quick_hash_native#eff78bf6 a3a7c776 128 a0c58055c50165e501000101331480779b80779b011c3a8055c50165e501000101331480779b80779b011c3a8055c50165e501000101331480779b80779b01aeb080cb1080c99c807c990165e5011cd301000080
=u64_mul_high#98b4209f 942dc7f2 8388608 b97480
=up_to_four_digits#4bbf96c5 61969e46 1048576 aa5280
=zero_item#5b02736b 00000000 4096 000080
=zero_item#b934d69f 00000000 2048 000080
=zero_item#d0857335 00000000 2048 000080
@std/system
=Disk_read_at_yielding_door#f16cd179 94ab10c6 256 60d780000180000101000101000101000101cb108010dd80cb1080cb108010dd01585b01000101000080
=has_mark#86c11b49 03c10b58 64 f080801b748510dd8546ba0146ba01000001bb3485000080
@unicode/unicode
=char_width#25fabeb6 611e89d9 16384 49ce80cb10801b748000018000018072c30170f60100010100010110dd01000101249a0170f60100010100010110dd0100010194a5011b74010001010001013fd080
=columns_by_chars#da678311 8a09a95e 2048 000180abc386cb108610dd0110dd01cb1001cdcb0100010100010100018600028600000105c286000080
=display_width#bff4d317 659a759b 2048 1b7480cb1001abc3800000802a3201
