@
=equal#2f43f6ca ad2ee0d4 8388608 10dd8010dd8010dd8010dd8010dd80000080000057000073000072000001000061
=equal#442e5ae1 d84f7ce0 33554432 10dd8010dd7f00007e00007a00007d
=equal#5ee62218 4f4135ab 524288 10dd8010dd8010dd7f10dd7a00007a00000100007e00007c00007a
=equal#612818dc 9022b33e 2097152 10dd8010dd8010dd8000007f00007800007a000060
=equal#85556804 ac7ee4f1 2097152 10dd8010dd7e10dd7810dd7810dd7810dd7800007800000100000100006e00006f00007d00007e
=equal#a988ba8a 9022b33e 65536 10dd8010dd7f10dd7e00007e00007100007700007d
=equal#ab35cdf7 4f4135ab 1048576 10dd8010dd8010dd8010dd8000008000006300006900006f000073
=equal#b6484789 9022b33e 1024 10dd8010dd8010dd80000076000080000001000077
=equal#cfd83f1a 9022b33e 256 10dd8010dd7d10dd7d00007d00000100007100007e
=equal#d0873ca6 d84f7ce0 16777216 10dd8010dd7b00007600007a000080
=get_widths#00000000 00000000 32768 000080
=routine_is_boundary_of_row#d3adf804 5eeb9c6b 2097152 174f80b5b680fcdf75
@./src/bits
=cleared#21bbd3a7 1bcd6e33 1048576 e0f380
=fill#355ed917 60354f21 16777216 a7e3801b7482ce6880000175cb1080000101244e80cb1080000101cb1080000178244e801f3680000080
=last_set#3bc5cd76 65ff4525 33554432 7ee3801b7482868f81000181cb1078000101244e78fc478152797f00007e
=next_clear#4c2832fa 01464e7c 16777216 f13a801b74805001804d0b80bb347895b86e000080
=next_set#338432a4 01464e7c 33554432 f13a801b74825001814d0b7fbb348095b87e000080
@./src/body
=Band_around#66bcf694 00000000 8388608 000080
=Body_add_outline#3460be9a c569d128 4096 15798028da7d00007f61f67d1b74870001871b7489bc93881b748a9f8c889a2288000184cb1087000176244e87cb1088000101cb1088000188244e7c4e8588238e811b74800001808e8e811b7481000180637d81e0408821b188bb348700007d
=Body_has_between#8e26217f bdf52f7b 2097152 cb10801b7480cb10809dac8000015f1b74618ea25f37765f00015f00015fcb10800001610001801b748253348037765a0001800001800001801b7480cb105f1b745f00015f1b745f44795f1b745f3e805f9a225e000101cb105e000157244e5ecb105e000101cb105e00015e244e014e855e238e5a1b745a00015a8e8e5a1b745a000158637d5a035a5f00005ebb345bbb345b00008000005c
=Body_new#202a70ed 00000000 1048576 000080
=Body_row_of#3ed6e615 548def46 2097152 3e8080cd607cc3627f
=Body_slanted#344e2d30 ebbc9275 1024 0001801b749610dd9600018010309610dd9600018044e796bb34969ef8801b74960001961b749978e897bcc39630fd80
=Draft_add_shifted#d7286f18 6dcd6128 2097152 9dac8000017f1b74818ea27f37766e00017f00017fcb108000017c00017f1b748153347f37767f00017f00017f0001801b7480cb10807d9780000101000280000180bb340100016e10dd800001801b74825a03804b4b80bb348000008000006e
=Draft_add_strip#1af91c34 641869ca 33554432 aa6a8000007e0fe67f66767c1b747e90e97c1b747c00017c8e8e7c1b747c00017448777c00017c00007f
=Draft_end_band#7c826816 7339879c 8388608 1b7480f0808010dd800000661b7480f578803e80801b7480f08080f368801b7480ee128000017fbb347c00017c10dd8000017f00017c0ad880000180585b01cb1080000180585b0142c9800001791b7480db8780000079
=Draft_finish#d324824b adfc57be 524288 3e808004ab80000001
=Draft_is_alike#d584ab91 725acec7 8388608 fb6d800000751b74824482803e807f585b7c3e807fb2ff7f000166000280bb3480000074000080
=Draft_is_in_order#0d443a2c e9d6e1d8 524288 0001801b7482cb10810001811b7489d078881b7488bb3488000101cb10811b7481cb10817d9781000101000181000281bb34810000010001801b74892326881b7488cb1088cb10881b7488cb10883e808881897e000188000101000288bb348800010100018000028010dd8010dd7243af727479723a6080000001
=Draft_new#c37f6240 00000000 524288 000080
=Strip_is_unbroken#3b20879e 8af4d7c1 268435456 fcdf80
=mark_cells#a2d05314 fad12b2a 8388608 00018093a2801b7483ea1183d0e382e04083bb34780001801b7484358483000080
=of_piece#2601bda8 71bc3939 2048 43af801b74960001961b7498f46c961b749643af96bb349657e79630fd80
@./src/box
=Bounds_common#d7604edd 7fa5167e 33554432 e8e680
=Bounds_framed#5c3279c9 4f99c18e 2048 2a3280
=Bounds_hull#336815a3 4a0b251c 16777216 3e80800000793e8080000055e81380
=Bounds_is_empty#fbffe4b8 da9663bb 67108864 cb1080cb107fcdcb7f000080
=Bounds_meets#c0b0ac6c 926b9205 4194304 6d6c80
=Bounds_shadow#2b32a97e ea0621ff 16777216 b2a980
=Bounds_shifted#251d421c 35a63c66 33554432 8e9680
@./src/canvas
=Canvas_draw#8f55cd4c c618b2c8 32768 10dd802a326a0001801b748c9e658c6ac283585b81000183bb348c000080
=Canvas_draw_first#35183454 191e455e 16 1b7480d46d800001801b749ce0c09c84b79cbb349c2a3280
=Canvas_move_piece#2accbffd 0a009045 131072 9e6580056b744479800001801b748223e68084b7803b5880000180fca078000176e7c977fca08000017afca080000178e7c980bb3480541a801b748c00028ccb108bcb1089cb108644e784cb1083103083000183000186cb108acb108acb108844e786cb108610308600018600018800018a00018bbb348c000080000071
=Canvas_new#3dff8fd6 82123bcd 16 96ff801b748bcb108acb108a00018a000183c75e8af2e780
=Canvas_printed#ca829956 826fa891 32768 f12980
=Canvas_redraw#e6d3479c 191e9749 65536 e212801b7480592f781b748610dd860001852bbc83bb3486bb34780c1f8000007581eb801b74818f75811b748baf208bbb348b0001811b748cbf028c1b74962c30961b7496bb3496eddc8c54c881bb347e0001801b748c9ecb8ccb88859e6585a074851b7485c109851b7490af208fbb348f0001851b7490d8b5901b749a10dd9a4ab89a1b749abb349a416d9054c885bb3481000285cb1083cb1082cb108044e77fcb107d10307c00017d000180cb1082cb1081cb107f44e77ccb107e10307c00017e00017f000182000183fca08500007fbb348c00007d
=Canvas_set_caption#46d3e7c3 5436f065 32768 589680725d6d587e80
@./src/cards
=Card_blank#3a3e2c9e bff67848 262144 e12d80
=Card_finish#a6c288c0 3080dec3 4096 df9d801b7495278995000080
=flat_card#09da9e1c 8f95c1c4 1024 43af801b7496ea3e962a3280
=landings#066c27d0 d080d1ad 65536 43af801b7482a27d801b7485f080841b7489cb10881b748800018800017610dd884e7488000176000288000180bb348800018300028481eb801b7483501c821b7401186101cb10821b7482186182cb1082cb1082000182000101585b0110dd8244bf821b7401186101cb10821b7482186182cb1082cb1082000182000101585b0110dd82000182cb108468c5841b7401186101cb10841b7484186184cb1084cb1084000184000101585b0110dd8444bf841b7401186101cb10841b7484186184cb1084cb1084000184000101585b0110dd84000184cb1086515a8640ad861b74850001840001861b7486bb34841b7484bb34820000010000010001820000010000010001842a3280
=layer_fronts#865b0506 4d246000 65536 0001801b7482eddc80000080
=slices#e9c472fc 8413caa1 16 0001801b748b3c3b8b585b83585b8b1b748d3d658b1b749cbb349cbb348b00018bbb348b2a3280
=turned_card#f3fb9b13 74c47e95 262144 10dd800001800001751b7481000281000281cdcb017d9781000281000281bb348100017510dd8010dd750001010001751b7481000281000281cdcb017d9781000281000281bb348100017510dd75000175cba3751b7481f57881988c7b1b7485d06185cb10841b748400018400017710dd84a3b88481eb83bb3485bb34812a32752a3280
=turned_depths#1d47022c 908beccb 32 9f8c80585b801b74909041900001801b749010dd90000290674789cb1089121601bb3401000189585b901b74922be990000190000190bb3490585b801b748fcb108fcdcb8d00018d00028f000185bb348f2a328097d4791b74843f7e84000079
=turned_slices#f6d5a8da 6e23f3b3 32 7197802b1f80c07480f862801b7486bb3486dbd3801b74952273950001801b7497ee00971b749a2273980001971b749ccce39bbb3497dbd3801b74842273840001801b7486f1a3860000802a32012a32012a3201
=worker#f6d5a8da b34d14e1 2048 07ff80cb10800001801b748a02148a1b748e00018d1b748f53348c37768a00018c00018d1b748fb1538c37768b00018c3b888dbb348a0000802a32012a3201
@./src/change
=Planner_behind_curtain#96af41c2 7c17be2d 1024 dee380e89b8000018000016d10dd8000018010dd6d10dd6b000101abc36b10dd6b00016babc30100010100016b00016bb6998000000100000100006b000001
=Planner_in_full_view#ba8d9ee2 4234cb73 16384 abc380000378253e6c30a478000278585b77000278abc37710dd7710dd6300006310dd7710dd77000077000067000074000001000080
=Planner_new#ad3fe059 4f99c18e 4096 2a3280
=Planner_plan#621c5f16 36155294 16384 84d980000080abc378000078000063000001
=Planner_share#aa22bd40 6241ff50 65536 10dd8000007ccb107fcb107fcb107fbaff7f1b7401a0d001dbd30100007f
=Planner_try_round#b086cd7d ebf9b633 16384 10dd8000017f00017d0001801b7483738a83e89b8300018300017110dd830001831b748800028700016abb348700018300028300016a7c328300008082518100007310dd8110dd811f698100028100017b00018110dd7110dd71000171000167000171bb348100006c00000110dd79000079000001
=all_preferences#82337f0b bba33c20 64 0001801b74830001821b748ac6418abb3482000080
=may_be_in_time#c84bd24f 9e41f706 1024 10dd800001801b748c47228c537e80a3a87b00018ca3b88c121688000074bb348c000080000070
=secrets_in_play#24880737 7139bbd2 1024 0001801b748cbb348c0001801b748c00028c000185bb348c585b801b748610df850001801b7486de15859e65855c2585000285000181bb3485000080
=with_curtain_closed#752ba701 61117911 1024 54dc80
@./src/clutches
=Clutches_engage#5d5cfe29 0d5e93a1 262144 10dd800000010001801b748410dd83253e82000181000283000101bb3483000180000280000001000080
=Clutches_new#608034cf 00000000 16384 000080
=Clutches_release#c1f1853c 00000000 262144 000080
@./src/collisions
=along_one_axis#ae2d920b 28b43b4a 2048 6308804e748030f780585b0178518000000130fd80
=between#f6e5cbf8 33f79a44 4096 a3b880a3b880a3b8804e747600018000028000028000028000027a0002792a326800027aa3b876abc37a00007a0000012a32722a3280
=between_turntables#78e131c7 8e83af66 1 412e801b749a21e49a2a3280
=blocked_poses#6c0f19ae b4ff642a 16384 75c280c61b7f1b7481204d7f00007f00007d
=direction#cb6d8528 4f209637 65536 fe588000007e00007f
=pose_by_pose#0fb64a0d a05a2196 512 3e808000017f1b748a21e48a00017c1b7485000285585b013f258543af8500017cc641852a3280
=runs_of#acf97b1b 1066804c 4096 585b8028da8843af88000080
=travel#f94daca8 2ed8337c 32768 a1db80
=with_mirror#fcaead69 9d0b59b7 512 3e80800000013e8080585b7f2a3280
@./src/color_lines
=ColorLines_apply_rewrites#c118b8c6 131bc007 4096 1b74804ef580725d7d0001801b748b1b748b6ed188bb348b0001801b748b54c88b6ed18800018b0001801b748b84fa8b1b748b00018b000180739e8b1b748feddc8fbb348b000080000078
=ColorLines_find_rewrites#2a420365 ac27fb8f 4096 81eb801b7485000184a3b88c13918ca0248dbb348afd928c1b749692cb96d0e392e04096189b8c1b749692cb96d0e392e040962dc08cb2688700018cd3958c10dd8c00018a1b749492cb94d0e38ee0409400018a1b749492cb94d0e38fe040945fef8a34508b725d77c0fb8b1b7491a3bb911b749bbb349bb5f0911b749bbb349ba5e79101ef8bb7528212188bf0808b988c8b00018cbb3484000080
=ColorLines_set_caption#6a633777 381a3cd5 8192 93ee80000180585b01000080
=ColorLines_update#8bc16e41 e52da3b5 8192 10dd8000007e00017e1b74808d577fcb1088467b88bb3488bb347f30fd7e
@./src/covering
=Seen_can_be_lessened_by#af49665e 4f99c18e 524288 2a3280
=Seen_left#1e02efb0 f6f66ee2 1048576 0001801b7482dd2c8024db80000280812780bb3480000080
=Seen_new#3ff428c3 365bfdae 65536 988c801b7482825180000175316d80bb3480000080
=Seen_notches_around#e479be3a ff7ddd0c 524288 a311801b74827a8180000080
=Seen_notches_meeting#e6151aa1 f70fe51c 131072 0001801b74827a8180000080
=Seen_without#34e93499 748dbe93 262144 0001801b748270ce80fedb80000173bb34800001801b7480eddc73988c801b748270ce80a22880825180000173316d80000180bb3480000080
=best_notch#b04150e0 f9b98309 524288 abc380a1fe7f1b5f7b00017e00007f60747c1b7484a1c8831b5f80000182bb348300017c1b747fcb677d0001011b7401e62c01000101a7f701bb3401000101988c7d1b74847e7283000101a7f783bb348300017dbb347d00017c1b747fcb677d0001011b7401e62c01000101a7f701bb3401000101988c7d1b74847e7283000101a7f783bb348300017dbb347d10dd7c000101cb107c585b7100017c1b748300028300010110dd830001817d978110dd8300018110dd810001807d977e10dd8100017e10dd8000017c7d977f10dd8000017f00027ccdcb017d977c00017c000283000181000181bb348300017c10dd7c585b7c1b748410dd830001807d978210dd8300018210dd8000017e7d977f10dd8000017f10dd7e00017a7d977d10dd7e00017d00027acdcb017d977a00017a0002833e8080585b80bb348300007c000001
=each_best_notch#39efe24a 88a50322 32768 2c3b801b74883e80870001871b748870ce87a22887000183bb3486000186000287412e8388f28610dd871b748737cd87000101f39187537e60a3a801000187988c87cb10899e6588000184988c8700018500028700018510dd87a3a860cb10629e6560000101988c60000160000260000160000160000187000187000187bb3487000080
=improve#f1433a83 e4503e78 524288 abc38000017c7d977f10dd8000017f10dd7c0001747d977c10dd7c00017c10dd740001017d977410dd74000174000201cdcb017d97010001010002803e807f10dd7f00017c7d977d10dd7f00017d10dd7c00017b7d977810dd7c00017810dd7b0001017d977b10dd7b00017b000201cdcb017d970100010100027f00027b00017d00017b00017f000080
=nearest_to_hide_all#9a061387 1a45bd6d 524288 fb3780cb10811b7481cb1081cb108099c072000180000281abc38100007f00027e1b5f76bb347e00017e00007c
@./src/cue_sheet
=add_move#446a6983 416e5e4f 524288 0005804f497f00017d00017d00017f4f497c00017a00017a00017c1b7478000176000176000178702780f0807e9d4d80cb10781b74770001771b7474cb1074d029718cd172090301bb34010001010001740001803e8080000177000080000001000001
=add_span#4dbd8600 211713d3 262144 234e801b7481bb347ef9a7801b748100017e000080
=objection_text#cf744dc1 88e450cd 1024 0003802a32712a3280000001
=write#3b49d1cb dc47709a 32 43af801b748bc6418b10dd80000101cb1080585b7f00017d1b7482000281000101000281cdcb017d9781000281000101bb348100017d10dd800001800001801b748bc3d68b0001801b7484bb34830001801b749210dd9272b592585b8a0001920001920001921b749b5a7b9a8a4b92abc38600018600010110dd86000186000001bb34920001801b749210dd92bb348abb34929a288000018000010110dd80000080000001
@./src/dead_end
=after_step#806a2f0c e2226964 1048576 0e5e800001801b748210df803e8080121680f0807e9d4d80cb10011b74010001011b7401cb1001d029018cd101090301bb3401000101000101000180000080000058000058
=is_stuck#300d2e7c 663e9c7a 2 585b801b748210df80585b801b74a6f080a600018010dda60001a61b74a8abc3a6abc3a6000101585ba6000180abc3a6abc3a60001a6585b01000180bb34a60001a60001801b7482904180abc380000001000080
=linked_pieces#aaf7d3cf 1ba5cce6 256 585b801b7488f0808800018010dd88988c881b748cbb348b3e8088988c880001881b748dabc38c9e6588585b88bb348c0001882a3280
@./src/figure
=Figure_add_arcs#d855d516 e325b84d 1 29df801b7491bb3491000180cb10863776861b7491f02f91bb349195b886000080
=Figure_drop_gaps#65274977 605a3c4f 2048 0001801b748df02f8dbb348d000080
=Figure_gap_count#d36030c1 1e2e82a3 524288 e30880
=Figure_new#a5799556 782774ab 2048 60d78000016d42437f42437d537a80585b771b748fc6418f000277585b68000077000001
=Figure_pose_count#8f073639 d5d559d4 16384 cefc80
=Placed_bounds#372096d2 4f99c18e 16777216 2a3280
=Placed_is_before#3628684d cb3664f4 2097152 8a6680
@./src/hints
=Hints_ask_for_cover#b71627f5 4f99c18e 32768 2a3280
=Hints_each_useful#13d6dbbe 0071fb03 16384 0001801b7485988c85cb10859e6578000101988c78000185000285000185bb34851b7487f0808600018010dd87a311861b748bee2f8beebb89eebb8914d28b0002010001011b74019c270177b4011b748b0001857ee38bcb108b33f88b1b74863c3b86a3117b00018600028643af7a121686988c840001840001861b7486abe486cb10879e658400017d988c83000185000286585b85abc3868d26851c1784abc385f080011b7485c5ef850001850002852809830ff68229be7925c583000180000181585b83abc385f080011b7485c5ef01000185000285f6de830ff67929be8225c58300017f000182585b8310dd8510dd83abc380000175585b7fa84684eebb83eebb8214d28400027f00017f1b74019c270177b4011b74840001727ee38412168410dd82000101f57882537e01a3a801000182988c82cb10839e6583000182988c8100017500028200017510dd82a3a801cb10019e6501000101988c0100010100020100010100010100018200018210dd84988c83cb10859e6584000180988c8300018100028300018100018310dd84ce8884cb10869e6585000180988c84000183000284000183000184000184000184585b7a00018500018630fd80
=Hints_each_useful#eaf346f5 0071fb03 524288 0001801b7483988c81cb10829e657a000101988c7a000181000281000181bb34811b7487f0808700018010dd87a311871b748bee2f8beebb89eebb8914d28b00027c0001011b747c9c277a77b47a1b748b0001897ee38bcb108b33f88b1b74863c3b86a3117900018600028643af79121686988c850001840001861b7486abe486cb10889e6587000182988c86000185000286585b85abc3868d26851c1785abc385f0807a1b7485c5ef850001850002852809840ff68329be8125c58400018400017c585b7fabc385f0807a1b7485c5ef01000185000285f6de840ff68129be8325c58400018400017f585b7f10dd8510dd7dabc379000171585b79a84685eebb83eebb8214d28500028000017f1b747b9c277977b4791b748400017e7ee38412168510dd83000101f57883537e79a3a875000183988c83cb10869e6586000182988c8500018000028300018010dd83a3a879cb107b9e657b000179988c7900017200027900017200017900018300018310dd85988c85cb10889e6587000182988c8700018300028500018300018510dd85ce8884cb10889e658800017f988c88000184000284000184000184000185000185585b7900018500018730fd80
=Hints_new#713426ba afdcce09 4096 b78280
=MoveSet_clear#ce7176cc c9c9078a 1048576 0001801b7486904186000080
=each_stride#23119252 36dbe42e 16384 d6ab804ce7791e5c800001801b748310dd82a311811b7485ee2f85eebb83eebb8214d2850002010001011b74011583015fd4011b748500017f7ee385cb108533f8851b74813e8081a3117b00018000028143af7b12168100017f00017f0001811b7481585b80000181bb3482000080
@./src/machine
=Machine_do_meet#c49f935b c4b7c38b 524288 cb8880cec38000028074787f585b7b0001801b74841216831b7483bb34821b7483f080829d4d83cb107e1b747e00017e1b7477cb1077d029728cd176090301bb34010001010001770001835f0c83bb34821b7483f080829d4d83cb107e1b747e00017e1b7477cb1077d029728cd176090301bb3401000101000177000183a50a83909d80cdd778000183000283000001870583f4b18310dd83f4b183000183000080
=Machine_drive#9ae356ea 5f7a49c6 2097152 10dd8019f880000176cb10801b747d00017b00017b00017d10dd7ff0807fee0076a7bc7f0005801b747fbb347d1b747ff0807d9d4d7fcb10761b74760001761b7472cb1072d0296c8cd171090301bb340100010100017200017f75967f585b7b43af7b000080000001000079
=Machine_drive_to#6eb9049c f8ea1c00 1048576 04ab80
=Machine_engage#6293eb67 b0df45b3 262144 447980585b805c25010002803e80808e52803e808093a280b782800000012a32012a32012a3201
=Machine_has_set#74e399d0 10a0768b 16384 000280a3b8803e80802a3280000001
=Machine_is_safe_along#62bf811c cc5d499f 1048576 988c801b74839f8c830f6283eebb81eebb8114d2830002690001011b74699c276777b4661b74830001817ee3839fea83585b7d000283000001bb3483174f80a311780001803a6080
=Machine_is_safe_until#17844341 98c171be 524288 ba8a801b748410dd8375c282000001bb34830001801b748410dd83b6a0833e807f000101bb3483000180000280000080000001
=Machine_is_still#6f3ded8b 4f99c18e 16384 2a3280
=Machine_list_notches#dfe57af8 0fb61ed9 32768 1b7480725d6a0001801b748c10df8c0001801b748410dd8319f88300017bcb10831b747b00017b00010100017b10dd82f08082ee007860de8210dd831b7482f080809d4d82cb10781b74780001781b7473cb1073d0296d8cd173090301bb3401000101000173000182000182bb3483000080
=Machine_new#486f1d94 e1ba4e6c 16384 93c480
=Machine_next_event#397d1fdb 9a55b116 1048576 cb10801b74800001800001790002800001011b740110dd0119f801000101cb10011b740100010100010100010110dd01f08001ee000160de01103001bb34010000012b2c80
=Machine_run_to#1e4bfaae 6a77bd61 65536 0001801216881b7480585b80000080abc388000188000001
=Machine_steady_until#1c8bc126 c073ec94 524288 cb10801b748000018000017910dd8081eb8000017910dd800001800001790001801b748410dd83b7bd831b7482103082000183bb348342c980
=Machine_step#e2c06d23 6d41a6e9 1048576 585b80cb10811b748110dd81abc37d00017e000001cb108000007d00027f75c27f00007f0001010001011b740110dd01abc301000101000001bb3401000001
=Machine_stretch#9d445c1b d5a9099a 2097152 10dd8019f880000178cb10801b747c00017c00010100017c10dd7ff0807fee0077a7bc7f10dd80766c7fcb1077cb1077cb1077baff771b7401a0d001dbd301000177dea47f00007d000078
@./src/main
=print#78ed82d0 28170a05 512 abc3800000802a3201
=print_stills#ec1d3b28 5e3fd030 8 10dd80d15a01bf6c0110dd800001010001801b748bbb348b000180585b801b748b3cae8bbb348b000001000080
@./src/moves
=Move_after_steps#4932864b 55da0c7b 4194304 1b74801b5f7e9d4d80cb10771b74770001771b7472cb1072d0296e8cd171090301bb3401000101000172000180e7b880
=Move_first_steps#9f304b90 569bb2d5 16777216 bcab80
=Move_is_on_track#8d7455b5 417042a4 4194304 cd4980cb10801b748010dd809dac807d9780000180000080000001
=Move_length#552aa43b 9ca9c934 67108864 1b74801b5f7e00017f000080
=Move_ticks#2df8875d 31b1c883 16777216 ad9d80
=is_standing#8dda9ca5 c3c00b0b 16777216 c67e80
=notch_of#d20702f0 fca69ad8 67108864 03df80
=standing#73015e11 12585808 134217728 7eba80
@./src/offsets
=Offsets_mark#3c5a00a6 803beb5d 65536 c4f58034ca80000080
=Offsets_mark_sideways#8140b867 4877df13 16384 4885800001771b74798ea277377666000177000177cb108000017d00017f1b748153347f37767f00017f00017f9a22800001761b74788ea276377601000176000176cb108000017f00017b1b747d53347b37767b00017b00017b0001800001851b74861b7486fe5885000184000184345086fe588500018400018010dd8557ca840001861b74881b74881b748800017f0001881b74881b748500018400018410dd865f19843e8085585b85585b6d82186e4ee36a9c276a9c276a00016d000184000184000080
=Offsets_new#92c333ba a2edb888 16384 50c380
=Offsets_poses#ebf5decb ff14a21b 16384 585b8028da82e22980000080
=meetings#392c872b 4be276a8 16384 3e808039c66739c680742380000001000280585b67585b80000080
@./src/order
=Preferences_new#ec917ce8 b4d63f94 2048 0001801b748b85f38b10dd80000101cb1080585b7f00017d1b7482000282000101000282cdcb017d978200028200017dbb348200017d10dd80000180f084801b748bbb348b1b74800aa3801b748b035a8b1216801b7480585b011b7480f08001d06880035a80035a8095b880000180000180035a80035a0195b801000101035a80035a0195b8010d16010001011b74809eb801035a0195b801000101035a01035a0195b801000101035a01035a0195b801000101035a01000101035a0195b8010d16010001011b7480dbd301000180bc938010dd80585b7e000080
=find#02d3d7fa 809e75d8 65536 0001801b748cdf398c537e80a3a87b00018ca3b88c3e8088000187abc3830000699336830001830001881b748ac641892a326200006e000001bb348c2a3280
=first_without_cover#df92642d bad1323d 131072 a1998010dd78585b781b747a3e807910dd6531f301000265000065bb3479000078000080
=is_always_seen#bdb822a4 075435e2 16384 988c801b7482a3b881585b801b74823e808221e480abc3803e806d00006d000001bb3481000080
=settle#3d941811 1897ecce 131072 abc38000008082516c10dd6c00016a1b746babc36b00006abb346700006400006a
@./src/palette
=Palette_new#3c612316 bc289a91 2 585b80cb108d514c8d00018600018d11818dbb348d585b801b7485c64184585b801b7488dc2a88000080
@./src/patch
=Patch_add#3e0ca5dd ea6282eb 2097152 b572800001791b747d8ea27c37767700017c000179cb108000018000015d1b746053345e37765e00015e00015d0001801b7486a9fe861b748cd0788ccb108c44e78c10dd8e00018616ec8e1b748ebb348d10dd8c000182f0808ca3b88c000001794f8c1b748e53f98c3e808c9a228c000177cb108c000178244e8ccb108c000176cb108c000184244e8c4e858c238e7e1b747a0001798e8e7e1b747e00017d637d7e00018c3e807e232664813c7e00017dcb107b000101244e7bcb107e000101cb107e00017e244e654e857eca090128da01671a01000101cb1001000101244e01cb1001000101cb1001000101244e01c2d101000101c6a78c00017dcb108c000101244e8ccb108c000101cb108c00018c244e0187888c34508e10dd8e000182f0808e1b748ef6f98c1b748fe0408ebb348cbb348cbb348cbb3486000080
=Patch_any_spot#0a5b1b39 0fe4ee18 16384 0001801b748aa3b88900016dbb348900018010dd8046916d00016d16ec0100006d000080
=Patch_cell_count#e96d6224 4e9a6269 524288 bb34801b7485b7388500018000018410dd85000180f080841b5f851b748ece4b8e7c0e85000080
=Patch_count_behind#d98916a3 b826f9e4 4194304 a3b880cdcb7e00017e000280ef697e00017a92057d1b747f6b387d00017c805b7d00017b2bbc7dcb107dd47e7d1b74871d8e8610dd7d00017d00010110dd7d00017df08001575b7dbb3401bb347d00017d00007eef697e000178ce647e0001791b747b8ea279377667000179000179cb107e00017b00017d1b747f53347e37767d00017e00017d8d7d7e1b748085707e1b7481bdd97fcb108310dd8300017ff080830001831b748444797f3e807f9a227f00017dcb107e00016b244e7ecb107f000101cb107f00017e244e7b4e857f238e771b74770001778e8e771b7477000177637d77e0407f2d628313e08300017f00018310dd8300017ff080836d45831b748cb79d8c2541831b7483bb3483bb347fbb347e00017e00007e
=Patch_empty#0303932a 00000000 1048576 000080
=Patch_hide_behind#1ebd4196 2f8aa4f7 4194304 10dd80585b7f00017d000280ef697f000076a3b880cdcb7d00017f000280ef697d00015d92057d1b747f6b387d00017c805b7d00017c2bbc7dcb107d38247d1b748693c9861b747dbb3401bb347d00017d00007def697f00017dce647c0001761b74788ea276377601000176000176cb107c00017b0001791b747b5334793776790001790001798d7d7c1b747e85707c1b747fbdd97dcb108210dd8200017df080820001821b748344797d3e807d9a227d000176cb107c000164244e7ccb107d000101cb107d000179244e7c4e857d238e601b74600001608e8e601b7460000160637d60e0407d2d6282739e821b748b34418b0001821b7482bb3482bb347dbb347c00017c00007f
=Patch_is_empty#988829db 4f99c18e 4194304 2a3280
=Patch_is_partly_behind#882244d1 738c4209 1048576 136280
=Patch_swept#3a5a6bb0 0e1a4eda 2097152 000280585b79b8a68081eb80000280585b7910bd80000179ba8a8075c2802a326c1294801b747dcf447c1b747c00017c1b747e70f67e00017c00017510dd7c00017c759675630e7cf423801b5f7d00017fa1fe801b5f01000180585b80000080
=Patch_tight_bounds#9055561d 406e0ea5 262144 bb34801b7483794f821b74845f4e821b7488a3b888000181bb348800017e10dd820001811b74825cbb8200018100010110dd810001811b748ae0408a654b81bb3482bb3482000080
=Patch_to_body#e5e52eef 209e2162 2048 8bd5801b748bbb348b1b748e00018d1b7491d0039110dd8d00018bf0808c10dd8d00018b00018cc6418d36bf8b2a3280
=all_shade_of#a9ddbd2b c58dac2f 2048 75c2802a32738680801b74836db8821b5f7b0001821b74821b5f7c000182c641822a3280
=cuts_for#8f3e60d0 dbd67fed 2048 585b801b74840001831b748aa95d891b7490c64190bb3489bb34830001801b7484ad8483cb1092121692bb3492bb3483585b801b74921b74927d9792000180000292000192bb34922a3280
@./src/performance
=Performance_frame#8609a018 4f99c18e 32768 2a3280
=Performance_run_to#2752dfb0 265026c2 32768 d0788043af748b3080000180000178375a801b7484c641832a3280
=add_motor_caption#aa743218 ff85ad77 131072 10dd8019f880000178cb107f1b747800017800010100017810dd7ff0807fee0075a7bc7f000580000178585b7f00017800008000000100007a
@./src/player
=play#e614cb6c 5ff6b350 8 3e8080abc301000101747901ba8a801b7498cd3398745e0165fe0110dd014ee301000101abc3010001010000012a3201000001abc398000198cb1098a1bd01000201cdcb017d97010002010002010001010001011b7401b74501000001bb3498000001000080
=print#d937ff37 226fa55c 32768 abc380000080000001
@./src/recall
=Recall_find#fba7d3e4 752cd6bc 32768 0002800001801b748700028700028500007cbb348700007f000079
=Recall_keep#b2d91b88 59657149 32768 00028000017a1b748000017e000080
=Recall_new#698d5f37 00000000 4096 000080
@./src/rig
=Rig_all_shade#17a155af 8e1a8efa 524288 054d80
=Rig_find_covers#8cb8ee5f 1287718f 524288 36aa801b748075c273000173bb34730001801b74807a8173000080
=Rig_find_hiding#c2033453 b899a13e 2048 174f80988c791b7483904183ba8a791b7490585b901b7490bb3484c6419030fd79000080
=Rig_framed_sweep#aede6ea3 4f99c18e 1048576 2a3280
=Rig_may_cover#80ddfc1c 7b8e2544 2048 174f80a311791b7487bb34870001791b7487a3b8870001871b7492aae592000183bb3492000186000187000179000287000183bb3487000079000080
=Rig_new#8a89bab1 33496925 64 433f80ee0080cb108b1b748bbb348b000180a140802b1f80c0748016ba801b74892273890001801b748bf5788b00018b000101bb348b10dd800001800001011b7401c641010001010001801b748ba3b88b1b748b000001bb348b585b801b748bc6418b585b801b748321e482585b801b748bc6418b43af801b7483433f82ee0082cb108c1b748cbb348c000182a140822b1f82c0748216ba821b748a22738a0001821b748cf5788c00018c000101bb348c10dd820001820001011b7401abc301585b01585b01bb3401000101bb34822a32012a32012a3201837f802b1f80c0748030fd802a32012a32012a32012a32012a32012a3201
=Rig_piece_count#e61eac0f 00000000 65536 000080
=Rig_sweep#5b883d86 d9ca7d25 8192 1aea80
=Rig_swept#561f5091 b6402309 1048576 1b748000017eccdb7ef0807e9d4d7ecb10781b74010001011b7478cb1078d029018cd178090301bb340100010100017800017e00017e284480
=check_tables#2fd01f5c f3c6e982 2048 0001801b7484a1868300028310dd7abb3483000001000080
=drop_gaps#6b0515e5 58a7feb2 64 0001801b748b174f8b585b8bbb348b000080
=find_neighbors#d288ded9 7ad9e1d0 64 585b801b748bbb348b837f802b1f80c0748016ba801b748a22738a0001801b748cf5788c00018c000101bb348c0000802a32012a32012a3201
=find_screens#6cd45813 132e42f9 64 0001801b748b00028bbb3484bb348b433f80ee0080cb108b1b748bbb348b000180a140802b1f80c0748016ba801b74892273890001801b748bf5788b00018b000101bb348b10dd800001800001011b7401ea7c010001010000802a32012a32012a3201
=find_sightlines#890d2a8c 262f9500 512 54de801b748343af811b74970001971b74978ea2863776800001860001971b7497533486377681000186537997bb3481000080
=pairs_in_reach#3faad5d0 06ebebb0 64 0001801b748bbb348b1b74983e809800018cbb3498bb348b000080
=worker#6cd45813 da583265 4096 07ff80cb10800ad6801b74826bc2801b74800001800001010000802a32012a3201
=worker#8a89bab1 2e568b80 2048 07ff80cb10800ad6801b7482bcc3801b74800001800001010000802a32012a3201
=worker#8a89bab1 45ae1fa6 2048 07ff80cb10800001801b7482bcc3800000802a32012a3201
=worker#8a89bab1 a5f34a9b 4096 07ff80cb10800ad6801b748212e380585b7f585b7dbb34801b74800001800001010000802a32012a3201
=worker#d288ded9 45ae1fa6 4096 07ff80cb10800001801b7482bcc3800000802a32012a3201
@./src/schedule
=Draft_new#36561635 f6e11941 65536 0001801b748931b489585b801b748910dd896b1e87bb34890001801b7489eddc89000080
=Draft_timetable#ebd6a691 8d6f4fed 65536 0001801b7489e08e89abc380000101cb1080585b010001801b7484000283000101000283cdcb017d978300028300017fbb348300018010dd80000180000080
=Jobs_first_fit#e7015257 226fa55c 65536 abc380000080000001
=Jobs_fit#99b9e20f 85b8351b 65536 1b7480000001585b801b748a73898a00017f1b748af0808a00017f1b748a10dd877d977f00018700028a00018900018700018a1b748c00018ba3b89039de9000018800018f1b5f901b74930a5d93000192000293000192bb3493000290000183bb348a1b748a00018600018910dd8a9662891b748ad732877641861b74895dc987acb486bb3487000189cb108700006e1b7487f0808700017d10dd875369871b74889e6584acb483eddc841bd48700017d10dd87bb348700018a00007d12167f00000100007f
=Jobs_new#1b8056b4 7ee66bba 65536 0001801b74898d2689dbd3891e707f0001891b748deddc8cbb3489585b801b7488ee5687585b801b7489bb3489585b801b74891b6d890001801b748829b1870001801b7488904187000080
=Timetable_cues_from#6a34c8dc 4d246000 1024 0001801b7489eddc89000080
@./src/screen
=Notches_common#615315cd 727113ac 524288 684280
=Notches_hull#55980ded 6dd92661 131072 cb1080000080cb1075000073dd7173
=Screen_can_hide#4c421f7d 1c719099 64 cb10801b747fcb107d1b747c7d977b0002800001791b749f00029f18df9f000001bb349f000079000080
=Screen_new#1514ee2b 00323f69 4096 000280000277585b7600016b000177585b802a3280
=Screen_notches_around#aecf8709 7c273bae 524288 338e80
=Screen_notches_meeting#c12a71ec fb5ece29 524288 976480
=Screen_notches_within#ada4e7fa 63c77be3 1048576 0002800000640001801b74831b748210dd82cb1080a1628000007a10dd82db5b80bb3482000080
=reach_of#7925e039 d4a1834e 4096 0001801b748ec6418eec2180
=straight_shade#a9f9bfdd 3869e646 4096 10dd80988c8043af733e808000007f30fd7c
@./src/script
=Reader_add_row#244ff222 c6bae2c0 2097152 10dd80e5c38000016c54c880e76b8000008010dd751b747557ce7500010100027546ba7534507557ce75000101000275c64175bb345e0001011b74752a32010000752a3201
=Reader_begin_piece#2ce35815 c835c921 2048 10dd802a3201abc380000280abc380e2150130fd80000001
=Reader_begin_scene#d1d335c9 30c9b139 16384 abc3801b7480f0808000016f1b7480725d6f000080000001
=Reader_begin_section#83fba19a 70762b0b 16384 abc380abc3802a3280000001000001
=Reader_check_printable#54fafec8 2d913377 16384 ee12802a3201000080
=Reader_end_section#15dfbb57 7359a892 16384 10dd802a320110dd80abc37ac06d7a42c90100007a42c901000080
=Reader_give#38de0652 c92a6a01 16384 abc380e215012a3280
=Reader_motor#0b47ecf8 2ab8db30 512 585b801b7482000282000180bb348000010110dd8000018000010110dd800000802a3201
=Reader_notch#5259a62e ef3c84cd 524288 abc3804bc680000080000001abc363000063d90c01
=Reader_number#e50143cf 08ab9943 524288 abc380cb1080cb10800000801feb01
=Reader_read_line#ec521438 1a4868ed 2097152 a9c8800001800002803e807f1b7401cb10012e1601253e0100027f00017f00017b10dd8082517f00007f000001abc37b585b5c00017b00017b00017f1b748010dd7f10dd7e10dd7e10dd7e253e7e00027fbb347d10dd7f00017b54c87ebb347b1b747e10dd7d10dd7d10dd7d10dd7d253e7d00027d000177bb347d00017bbb347c86447c5a647cbb34739def7c10dd0110dd0110dd01253e0100027c00017cbb3401000173abc373bb347300016600017e10dd7f10dd7e82516c00006c000001bb347eabc37b00007b000001
=Reader_read_piece_line#9de2acd7 17caabdf 8192 10dd8000027eabc37ee8de7e8ef67e8ef67e00017e00000100000100000100000110dd7e00027eabc37cabc37c00017c00000100000110dd7c00027babc37aabc37a00017a00000100000110dd7b000278abc374abc37400017400000100000110dd7a000277abc374e8de74000174000001000001cb107a000278abc3770001771b747aabc37900017900010110dd79bb347900010100017710dd7716ec771b747b1b747a585b7a5c250100027a000179bb347a00017700000100000110dd7800027716ec7710dd7500026f67836fabc36f2a3201abc36f53656f77b46f00000100000100000110dd75000275abc37516ec7500017500017800017a00017a00017b00017c00017e0000800000012a3201
=Reader_read_scene_line#e4d7f6ca df8a190e 524288 10dd80000275abc36be8de6b00016b00000100000110dd80000275abc375e8de7500017500000100000110dd80000280abc3809e6580e215018d2680456b80000180000080000001e215012a3201
=Reader_read_setting#ef0bed8b 7dec87c6 512 10dd80000280abc37aabc37aabc37a585b7a00000100000100000110dd80000276abc371abc37100017100000100000110dd8000027f67837fa3b87f2a3201abc37fe21501abc37f585b7f2a320100000110dd7a000276678376a3b8762a3201abc376e2150100017600000110dd79000279abc379678379abc379abc37900017900017a0001800001800000800000010000010000010000012a3201
=Reader_read_words#bf95c401 5e162915 524288 10dd8010dd80000279abc371000171000001cb1080000280825177000177000001000480abc36c00016c000001abc374000174000001abc380000180000180000180000180000080000001000001
=Reader_set_travel#2d913f10 7271ea48 2048 abc380901080000001
=parse_color#4ebb82ef eb63ec08 256 a3b880000001abc38054e780000001
@./src/search
=Errand_zone#d0cdb1db 3bc8b290 131072 9e6580000073e90380
=Search_expand#25ccdc76 920096d1 1048576 7641801b7482c6418110dd8000017e1b74810001801b74834765823e8082000181bb3482bb348000017e00017d1b7480174f7fb29d7c000101f3917c537e73a3a80100017c10dd7ca3a87300017c00017cbb347fde157d8d267d000101f3917d537e77a3a87300017d10dd7da3a87700017d00017d10dd7d585b741b7475c64172000174174f7dabc376000171585b7d0001801b7485abc38400018324b484d58185c6d4833e808100018102ba81585b831b74841b7483bb34801b748310dd81bb347fa3b883174f834e74830002839e658100017bf39181537e74a3a86f000181b8748110dd8100017cf39181537e74ffa96f000181b87481f080810001830001831b7484bb34810001831b7486174f85784480000101f39180537e74a3a86000018000028010dd613e8001585b61000161d78280b25b8000018010dd8070c87410dd013e8001585b01000101d7827467e5740001010001740001803f7e80bb3485de1583c1bb83000101f39183537e7ba3a87600018300028310dd7f3e807a585b7e00017fd78282b25b8300018310dd8370c87b10dd773e8077585b77000177d7827b67e57b00010100017b0001833f7e830001831b74863f7e85000483bb017f000275bb01750001750db683585b71f080833e8084cb10839c2783bb3484000001000280585b750001801b7482c64181000080
=Search_grow_slots#5f82bc2f b451f7d8 8192 4cb0801b749020c190d5819002ba881d6190000080
=Search_is_same#0c3b2148 c474c637 2097152 a95d801b748210dd82000180bb347f00017910dd8000018000017910dd8060f2807d26800001801b74838d2682bb3482000101000180000080000001
=Search_moves_to#4ff54081 2a40d8b8 131072 0001801b7484988c83dbd3801b7482227380000080
=Search_new#0a9d8885 05b239f3 4096 396880
=Search_note_pairs#3d360d6a 5698ddf2 32768 2ebe801b74853e808410dd840001807d978310dd8400018310dd800001807d970110dd8000010110dd800001807d970110dd80000101000280cdcb017d9780000180000284000283000181000183c64184c7c680
=Search_note_pairs#9f358f6e 56ef4482 1048576 f368801b748300028110dd810001807d977f10dd8100017f10dd800001807d970110dd8000010110dd800001807d970110dd80000101000280cdcb017d978000018000028100028100017c000181c64181c7c680
=Search_run#e209acfc 9b03e090 131072 95b280abc386174f860002862a32801b748600006e585b8600018600006a
=exposed_count#0b7c502f a516446b 1048576 988c801b748210dd80dd2c80a2288043af7c00017f1b747f10dd7f585b7f00017800027f00017fbb347900017810dd7f00017f00017810dd7f43af789f8c7fa5d97feddc80000080
=secret_obstacles#5839c243 0cd8e526 1048576 50c98000007aabc380000180ba8a746b4f80
@./src/seat
=Viewpoint_next_shift#87fc39b3 8a3b244a 16777216 3e808000006581eb801b7482132882bb3480000080
=Viewpoint_slabs#2615da54 3d39309d 2048 0001801b7499bdd399000195000199000080
@./src/shadow
=Shadow_add#6da0b11f 097a35ff 524288 d15a80cb1080cb1080baff801b7401a0d001dbd3011b7480cb1080dbd3805415011b7401064401dbd3012a3280
=Shadow_new#f5f885a4 4f99c18e 8192 2a3280
=join#0d3cffc7 bdb75369 524288 0001801b74845334833776810001830001801b74848ea2843776820001841b74806e9f7f00017dcb1080cb108075698000017f000080000001000001
@./src/show
=Act_is_on_time#3608cbe4 4c41a56f 16384 a3b8803e80800000011b748094298000000110dd8000007810dd8030517e0002800000019daa80
=Show_act_at#8378aad3 84568c9e 512 0001801b74868ea286377684000186000080
=Show_ticks#2946eeb5 a31812f1 32768 901080
=advance#72f0bbcb f43a396e 32768 cb1080704480000080000001000001
=find_overlap#d81ca50b ae04de58 16384 7068801b748cd5818c3e8088bb348c00028000008000016f1b747babc37a000001bb347a00006f
=is_sound#74ad9f27 8e1ed243 16384 aaa2801b74800001803e8080d15a807044802a3280000001000001000001
=notches_before#201eb2e7 6968cb44 65536 326980
=plan#5283a1c7 9b011dff 64 0001801b7491abc391000001bb34917c3280cb1080cb1080baff801b7401a0d001dbd3019e4a801b748cbb348c6f4e802b1f80c07480cb10802b1f80c07480585b801b748c10dd8c000174bb348c00018010dd800001801b74910001911b749aeddc9a416d912a32800000742a32012a32012a32012a32012a32012a3201
=plan_act#1e1041ea a7485847 16384 6b8a80b2a980000063
=start_act#2bae929c cad7507a 16384 a11280
=worker#5283a1c7 ad5da3f4 4096 f7fe80cb1080585b801b748512e385bb348500016800018010dd80000180cb10681b74684e14680001682a32010001680000802a32012a3201
=worker#61323605 fc01859e 8192 2598801b74833e8082bb3482000001000080
@./src/stage
=Stage_allows#46239d3c 80257798 4194304 988c801b7483ee2f81eebb7feebb7f14d28100026e0001011b746e9c276b77b46c1b748100017f7ee381121681000179bb3481000180000280000079174f80a311760001803a6080
=Stage_blocker#d9f32bd5 e235bf21 524288 988c801b7484cb6b83909d7fcdd77100018300028300010100018010dd80000101000180000080
=Stage_blocker_count#ad43addf 80f3fd36 4194304 988c801b7484ee2f83eebb82eebb8014d2830002780001011b74789c277677b4761b748300017f7ee383121683bb347fbb3483000080
=Stage_has_room#600c1bcf 830a4538 524288 9f8c80000001000080
=Stage_hidden_steps#95007b4d ffef51e0 32768 585b801b74833c3b82a311820001010002827a9382000080
=Stage_in_view#28026199 89fa64fc 2097152 3e80802a327e585b7d1b74852c928510dd8110dd7f049d818f9581bb348500007d
=Stage_is_blocked#25cc22f8 2f671a1d 524288 1a7080
=Stage_is_curtain_closed#e29c3e24 9c36ef9e 2097152 3c8880
=Stage_is_set_as#bdc7f394 b4a98213 16384 0001801b748cc6418c000080
=Stage_make#f13bbccb bb5a7a48 8388608 ccdb80f0807e9d4d80cb10771b74770001761b7474cb1074d029728cd171090301bb34010001010001740001802a3280
=Stage_new#f5fd7132 b4a98213 65536 0001801b748cc6418c000080
=Stage_notch#ef7d4305 3c3980c7 65536 ce7f80
=Stage_stand#003d514f 61117911 16777216 54dc80
@./src/stints
=add_bottoms#be16ca05 6816b54d 2 0001801b749a00019a1b74a41b74a354dea3bb34a3bb349a000080
=all_cells#9673385a 0a9be42b 2048 0001801b748ee0408e000080
=by_depth#d2f40062 425d7c0b 32 3238801b749a9dac9a00019a1b749f8ea29e37769c00019e00019acb109a00010100019a1b749e53349e37769a00019e00019a00019a1b749acb109a7d979a00010100029a00019abb340100010110dd9a00019a1b74a39f8ca29a22a2000101cb10a20001a0244ea1cb10a2000101cb10a20001a0244ea14e85a2238e011b74010001018e8e011b7401000101637d012326a2000101cb10a2000101244ea2cb10a2000101cb10a20001a2244e01bc8da2a5c99d1b749f1b749df5789d10dd9dbb349bbb349abb349d00019dbb34a200019a000101bb349a000080
=join#26984776 b82cddd8 524288 1b7480725d7a0001801b748de0408d000080
=join_each#867df0e4 d53a9dc4 131072 0001801b748310df82000080
=joined#936a942c 7aa96990 131072 000180a3b88421a084000080
=mark#73647a60 0a76f9b4 1024 b5278000007f585b7b1b748d68688d00007b
=mark_level#720764dd bda7bfdc 16 794f801b7482d7f5801b748cc6418cbb3480000080
=poses_by_cell#854fed49 2e88ff03 256 0001801b748c31d08c00018c585b87bb348c000080
=poses_with#6bdaba5f 07e898a3 2048 585b801b749231d092585b8fbb3492000080
@./src/table
=Table_add_row#dca33b9e a4035ee2 131072 10dd8000007e00017e1b7483146a822ddc7e1b7483962e821b747ec06d7ecb107c00017c585b0100017c00017d00007e
=Table_blocking_runs#912ff161 b5de19d9 512 3d0c801b748ccb108c1b748c00018c00018070f68c1b748c00018c0001803e808c21a58af2ca911b7491000183c7ea9176a1911b74910001918e8e911b7491000191e6ee91000191cb108a000185244e8acb1091000184cb1091000191244e861bbf91000183c7ea9176a1911b74910001918e8e911b7491000191e6ee91000191cb108a000184244e8acb1091000184cb1091000191244e87061391a3b894362592909d9270799100018f000292000190000192bb3491bb348c000080
=Table_clearance#20b46c72 0a8926d3 2097152 0002800c0c80e5737ee5737df6a480b1747f2b2b7ce1738000007f39fd7c585b771b74831b7483bb34811b7483f080819d4d83cb107c1b747c00017c1b7477cb1077d029718cd177090301bb3401000101000177000182f0e483eebb81eebb8014d28300027e0001011b747e9c277d77b47b1b748200017b7ee382d15a83724b7f00017f44e77fbb3483000077
=Table_is_alike#dc9cb9b1 e0254a1c 32768 10dd8010dd7f1b747e000101c7ea7e1b747e000101c7ea7e00007e00007e
=Table_is_for#8ffc1c45 ac2d1fc5 8192 10dd80a3b8775f80770000010001771b74873e80871b7484909d84000001d8a384909d84cdd784000101000284d8a384909d84c70484000101000184000284bb3487000001000077000080
=Table_new#0acf66d6 8d4a0cfb 1024 10dd80000080
=Table_room_ahead#c6698845 d7e02f56 2097152 af2080000101c7ea80ccb680
=Table_room_behind#261c9117 1bb211c5 2097152 9dbc80000101c7ea80d16480
=Table_search_aside#bdef9703 adfe019b 1048576 000180cb10879d4d871b74871b5f01000187a84687eebb85eebb8514d2870002840001011b74849c278277b4821b74860001787ee3861216871b7487bb348700007f00007b
=Table_shifting#0ef34d57 4282b2f3 4096 585b801b748247b580702780000101c7ea8046c080
=Table_transposed#3cda8a09 8995d0bc 512 ba8a801b748f00018f1b749110dd91bb3490c6418f000080
@./src/theater
=Layer_width#6e478468 e6f0ec4d 131072 10dd800001010001801b7487000287000287cdcb017d9787000287000287bb348700018010dd80000080000001
=Layer_without#a7f6444e b4a98213 64 0001801b74a1c641a1000080
=Piece_add_notch_name#6a44a73b e1cc6e17 1048576 0001801b748010dd74000073bb34712a3280
=Piece_height#1543ede5 744f5cfe 8192 0001801b7482bb348010dd80000172cb1080585b010001801b7482000280000101000280cdcb017d9780000280000101bb348000018010dd80000180000080
=Piece_notch_count#d1fdf2f8 9419c588 8388608 00058000006010dd8000017f00017a1b7480f0807c00017ff9e580000079000001
=Piece_thickness#3163924a 4d246000 65536 0001801b7482eddc80000080
=Piece_width#4443c864 c26ce919 65536 0001801b7482c6418010dd80000101cb1080585b010001801b7482000280000101000280cdcb017d9780000280000101bb348000018010dd80000180000080
=Piece_without_glass#ccb2f0cc 8eba9bef 1024 10dd800000800001781b747ac64178000078
=Theater_viewpoint#eb57f639 445fd2eb 1024 10dd8000007f54c97d
=Theater_viewpoint_count#2e1797c5 ddb0f0f7 1048576 f9e580
=row_without#e0363ce6 8258023d 4194304 0001801b7485abc384000181000183bb3484abc38000010100018010dd80000080000001
@./src/tidy
=join_ends#679517ac 5793d624 131072 5dbd80f0807e9d4d80cb107c1b747c00017c1b7472cb1072d029728cd101090301bb340100010100017200017f585b801b7488988c881b748b10dd8aee2f82eebb80eebb8014d28200027e00017e1b74769c277677b46c1b748100017d7ee3819fea8200018a00028a000180bb348a000187000288174f87a3117e000187000187000288bb3480c6418882518010dd7a2a326c00007a000180cb108410dd7c000101f3917c537e79a3a87400017c10dd7cdbfa7c3e807c00017c10dd7c3fc1797758633e806300010100017900017c00017c10dd8410dd83988c831b748710dd86ee2f7feebb7eeebb7d14d27f0002750001011b74759c277577b4011b747f00017b7ee37f9fea7f00018600028600017ebb3486000183000283174f83a311780001830001830002832a3280c64183
=joined#f15f16f6 71b8dc8c 65536 0001800001811b748abb348a1b749410dd93000182bb349300018a10dd8acaa28291897e9dac7ecdcb7e00000100017ec6418a00018a10dd81000080
=undo#3f35984e 221c0a40 262144 0001801b748777b486000080
@./src/turning
=Line_point#30922995 ef7a95ef 2097152 b36d801b7401186101cb10801b7480186180cb1080cb1080000180000101585b0110dd80000080000001
=Side_new#b2b35dcb 54f02b60 1048576 1b748051e57e807380
=Side_x_between#86f95b70 a8f13b9a 2097152 cb10802a327f64af7c
=Side_x_within#26628b84 07e59977 2097152 93a28000007e5b167f
=Turn_is_over#0816feb7 81d21099 65536 1f1a801b7401186101cb10801b7480186180cb1080cb1080000180000101585b0110dd80867c801b7401186101cb10801b7480186180cb1080cb1080000180000101585b0110dd80e8aa801b74844686841b7401186101cb10841b7484186184cb1084cb1084000184000101585b0110dd84867c841b7401186101cb10841b7484186184cb1084cb1084000184000101585b0110dd84e8aa841b74877660861b7401186101cb10861b7486186186cb1086cb1086000186000101585b0110dd8644bf861b7401186101cb10861b7486186186cb1086cb1086000186000101585b0110dd86000186cb108668c5861b7401186101cb10861b7486186186cb1086cb1086000186000101585b0110dd8644bf861b7401186101cb10861b7486186186cb1086cb1086000186000101585b0110dd86000186cb1087515a8710dd8710dd820001790001871b7487bb34841b7486bb3481000001000001bb3486000001000001bb3484000001000001000080000001000001
=Turntable_runs_under#5d8b7a78 d0eebc01 1048576 cdcb801b7482ca4f811b7401186101cb10811b7481186181cb1081cb1081000181000101585b0110dd81594e811b7401186101cb10811b7481186181cb1081cb1081000181000101585b0110dd81000181cb10843e5d840001820001831b74840001810001830213840001820001831b748400018100018334508400018400010144bf841b7401186101cb10841b7484186184cb1084cb1084000184000101585b0110dd84be1e8400018400010144bf841b7401186101cb10841b7484186184cb1084cb1084000184000101585b0110dd84f0e8840001820001831b74840001810001830213840001820001831b748400018100018334508400018400016b44bf841b7401186101cb10841b7484186184cb1084cb1084000184000101585b0110dd84be1e8400018400016b44bf841b7401186101cb10841b7484186184cb1084cb1084000184000101585b0110dd841b74848df8846e6984cb1082cb1082ca77820001830001840001841b74843e8075d4456dcb106dcb106dca776d00016800016dbb34751b74843e80721be56dcb106dcb106dca776d00010100016dbb34721b7484bb3483000001000001000001000001bb3481000001000001000080
=Turntable_samples#896ae452 5de41866 524288 ef69802a327e834b7e1b7401186101cb107e1b747e18617ecb107ecb107e00017e000101585b0110dd7e99007e1b7481eb8a8000007e000001
=Turntable_shade#75494495 4e0e3557 131072 585b801b7480585b781b7486396d862b0b86000178000286000184bb3486000178cb108410dd84a3b8840001831b7484bb34840001781b74830001831b7485cb1084a4ad8400000143d883a4ad782a3280
=Turntable_sized#c286ab80 6ab36000 65536 0477801b7401186101cb10801b7480186180cb1080cb1080000180000101585b0110dd801749801b7401186101cb10801b7480186180cb1080cb1080000180000101585b0110dd803140801b7401186101cb10801b7480186180cb1080cb1080000180000101585b0110dd8026c680000001000001000001
=Turntable_stack#5717431e 8d3ef663 262144 bfe8801b74830001821b748aa95d8a1b748c53348a37767400018acb108a1b748a10dd8a3e808a9a228a000171cb108a000187244e89cb108a000101cb108a000189244e874e8589238e821b74820001828e8e821b7482000182637d82346d8a00010100010100028a988c881b748c109e8bbb348a0001821b748c267a8ca4ad822a3280
=Turntable_tiers#e379c25d 018fbd22 128 cdcb801b748b08fa8b43af801b74820001811b748374cf81bb348110dd80000076c421801b7483bb34821b748c78e88cbb3482000080
=Turntable_turn#dba35a8c 62aef67a 1048576 30fd80
=angle#d29240b8 cd382e6f 1048576 dce680
=at_notch#9920a34f cad7507a 65536 a11280
=band_at#595092d0 69021f4e 8192 0001801b74828ea28037767a000180cb10801b7480cb108000008000007a
=blocks_of#e9eb36ed 4302c6ca 256 585b801b7482a95d811b74833e8081585b818c517528da822a0b82000175bb3481bb348143af801b7486f57885000185bb3485000080
=inverse#8637f13c 4d378190 4194304 10dd8000006699fa80
=pose_bodies#a765453e 24796e0b 128 412e801b7498c641984402802b1f80c074802a32802a32012a32012a3201
=sections#4d825138 243a12e7 131072 0001801b74847520839d6982bb347f44bf831b7401186101cb10831b7483186183cb1083cb1083000183000101585b0110dd8361d2831b7401186101cb10831b7483186183cb1083cb1083000183000101585b0110dd83000183cb10850d0885bb3483bb34830000010000012a3280
=shade_bodies#6ee46f8b 815b2e7e 128 412e801b74820001801b7487a95d871b7489533487377680000187cb10871b748710dd873e80879a2283000178cb108300017e244e82cb1083000101cb1083000182244e7e4e8583238e861b74860001868e8e861b7486000186637d86346d87000101000101bb3487bb3480ba8a801b7497c641974402802b1f80c074802a32802a32012a32012a3201
=worker#6ee46f8b b4093b13 8192 b49e801b748a240e8a21e4892a3201000080
=worker#a765453e ef452140 8192 b49e801b748b43af8b1b748fc6418f4e148bc6418b2a3201000080
@./src/view
=Artwork_new#2e0547ca 815ef58b 16 0001801b749027899010dd806745792a3280
=View_draw#faae2794 5367cfcd 32768 abc38010dd7c30fd7c0000012a327f
=View_printed#fb9d5806 d289a101 32768 10dd8000007c2a327f
@./src/waits
=needs_cover#f9585347 f23e67d4 262144 585b801b7482c641802a3280
=of#a7f53d05 62255984 65536 95b8801b7489d07889585b80988c891b748d988c8ccb108dabc38a00018700018abb348c0001891b748b10dd8900017fa3b8891b748900017ebb3489bb34890002893e8081988c811b7483c641810001811b748244797fca8a7ebb347f000181c64189000080
=shelters#ee19e3bf 77bf559b 65536 585b801b74810001811b74892c92890001851b748d10dd8d000184bb348d000182a3b885049d83f12283000282585b7f75c282000080000180bb3489bb347e000070
=ticks_behind#971f6574 bdca4e48 32768 a311801b74854e4385bb347f000185585b801b7485ef2784bb3484000184e04980
@random/random
=Rng_below#d159bb61 62adea8f 65536 50e180cb108097ab011b7401cb1001567901ae92013f5280
=Rng_float#71634827 d217d169 65536 88b580
=Rng_next#03f6e91c d55b39b0 131072 04ae80
=Rng_shuffle#39fc3e7a f5facf2f 2048 0001801b748b51008b000080
=seeded#8935c5a3 5cf57da0 2048 188e80
@std/cli
=In_add_occurrence_steps#cb4fd384 170003bb 32 cb10801b7480cb10801b748000018000010110dd8010dd8000000110dd800000013e80800002800001010001801b74821b748100027e10dd80000180cb10801b7480000180000101abc38000018000010110dd800001800001013e8080abc301bb340100010110dd0110dd01000001fdd501000001000180bb34803e8080000280585b01000080000001000001
=In_add_slot_steps#8214fe4c 248395d9 256 000780585b7c1b747dd15a7d00017d00027d00017cbb347a00010110dd7c4e747c000001cb107e1b747e00017e00010110dd7ecb107e1b747e00017e10dd7e00027e00007e00027a10dd7ac7c60100017a1b747e10dd7d00027a00017abb347d00027a0001011b7401abc301bb3401000001585b011b747a8ef67a00007a000001000001000001abc37cabc30100000100000100027c3e800100000110dd7ccb10011b740100010100010100000110dd7c10dd7c00010100017c1b747e3e807cabc37cbb347c00000110dd7c10dd7c00010100017c0001011b7401abc301bb34010000010002011b7401f578011b7401f0800100010100000100010100007e000001
=In_add_steps#15fedfc6 5f6184b0 64 0001801b748a1b748a585b8a5c250100028a000487000186abc3840002841b7482f08082000101000182000184000001abc380000280000101000180000187000001000001bb348a000080
=In_add_word_step#3a506039 19115bda 64 cb10801b748000018000010110dd801b7480cb108000018000028010dd010001010001017d9701abc380000280000280bb010100018000028000020100020100000104ab01000080000001
=In_has_more#a26cce5a f7b087b5 256 1b7480f578801b747ef0807e00010100007e00007e000001
=In_member_for_format_Reader#785472a6 155a9770 128 abc3800002801b747ef0807e00010110dd7e10dd7e00007e00000100000100007e000001
=In_parse_words#ad97d034 a721283d 64 0001801b7484bb34831b7480000180abc380abc301585b01000280abc301000101abc3800000018251800001801b7487000287cb10011b7401253e010002012a3201bb3487cb10801b7480585b80abc380dbd3801b74842273830000802a32012a3201
=Row_entry#54037e07 b00bc958 2048 3e80802a327d585b7f1b7481bb347f3e807f00017f00010100027f585b7f00007f
=Row_is_command#a2762d28 543a6c60 2048 10dd80253e80000080
=Row_path#a9a2e268 59304aae 512 10dd8000007f00007c
=Row_spellings#a2f3affe 5f004902 1024 10dd8000000110dd80abc301bb340100010110dd010001010001010000012a3280
=Row_takes_several#ab7ea456 c746b208 1024 1b74804e7480000080
=Row_takes_value#8a2a3a11 8af4d7c1 1024 fcdf80
=check_whole_line#466f3cb1 a2c9540d 64 cb10801b748075c28000020100000110dd8010dd0100000110dd801b74800000010001801b7487000287825101cb10011b740110dd01000001bb34871b7480000001000080000001
=handle_completions#52634ef4 2b59a976 64 cb10800001801b7487000287000101000187000287000101bb348700018010dd80cb10011b74013e80012a320100020100020100000100020100010100020100010100020100010100010100010100010110dd011b74012a32013e8001412e01000201000101abc301bb340100010110dd0100010100010100010110dd01585b01000001000001000001000080000001
=has_pasted_dash#aed86727 48b7ead4 64 cb10800001800002803e80011b7401cb10012e1601253e0100020100010100018010dd80000101cb10800001800002803e80011b7401cb10012e1601253e0100020100010100018010dd80000101abc301bb3401000101678301b20c01000001000080
=is_subcommand_of#93157165 52a0584b 512 10dd802a327d00007f
=match_operand#c2a4221c 91910101 64 cb10801b748010dd8010dd8010dd01253e0100010100028075c201000201b684012a32011b7480cb1080000180000180000280000201000201000001000280abc3010000013e8080abc301bb3401000101000001000280000101000180000080000001
=match_words#c5249464 9fc4d81c 64 585b801b7487c64187585b801b7484cb1083000783000101cb10801b7480abc380585b80000001abc38000018000000100017e1b7480abc37ebb347e000001bb34832a3201000001000080
=options_in_scope#9c18a0be 28a775e9 128 0001801b74823e8082585b8100017f000282000180bb348100010110dd800001800001010001801b7487c641872a3280
=record_occurrence#0c6d42cb aec1b183 64 0002804e7480000280cb10801b74801b74800002013e800100020100000110dd80000101bb3480000180000080
@std/cli_syntax
=Scope_find#01b3a9b2 d111afdc 64 0001801b7485000284000180bb3484000080
=Scope_is_option#64327b45 4d930713 256 cb108010dd8010dd80abc37babc301bb3401000101abc30100007bcb100110dd01cb1001cb1001cb1001cb10012a32010000013e8001abc301abc301bb3401000101585b01000001000001000080
=find_subcommand#5e4c1559 26e43ebd 128 10dd80abc3801b7480000001585b801b748610dd8600028300007ebb348600007e
=scope_of#5d7ef603 deac5313 256 000180cb108310dd83cb10811b748110dd810001810002830001811b748810dd880002860001821b7484bb348210dd82000101000182bb34881b7483bb3481000080
=share_out#afc4735c 9726c1e2 64 0001801b7482e68e800001801b7482000680ca770144e7010746801b7482bb3480bb3480000001000080
=split#11674b15 1c3908da 64 12168010dd800001800001801b74841b7483f0807e0002830001010002830001013e808300027e3e800112e37ecb107ef5787ef0807e00017eabc382585b804ee3801b748210dd80000101bb3480000180000180000182000183000183000183bb3483000080
@std/format
=every_record_get_from_for_Coded#915dd0f9 98a01ddc 64 1b74801b74012a3201f08001abc380d15a801b74803e8080585b801b74821b7482abc3821b7482abc3010001010001010001016b7882cb10011b7401000101000101000482cb10761b7401000101000176abc376000101cb10761b7476000276000101000276000201000101cb10761b7401000101000176585b76000176000276000101cb107b1b740100010100017babc37b000101cb107b1b747b00027b00010100027b000201000101cb107b1b740100010100017b585b7b00017b00027b000101cb10801b7401000101000180abc380000101cb10801b7401000201000101000280000280000101cb10801b7401000101000180585b80000180000280000101cb1080e06601f57801000101000101abc301000101000181bb348100010100028010dd8010dd8010dd8010dd0100010100010100018010dd80cb10011b7401585b0100010110dd8000017610dd8000018010dd0100010100018010dd8000017b10dd7f00017f10dd0100010100017f10dd8000018010dd0100010100018000010100010100010110dd80000180000101585b01000101000080
=every_variant_get_under_for_Coded#f2daf514 d3af13a1 64 1b74801b74012a3201f08001cb1080000101000280abc380000180000001000280000280000280000280000180000280000280000280000280000101000280000280000280000101000280000280000280000101000180585b8010dd8000028010dd8000048010dd7f2a320110dd7f10dd7fabc37f10dd7f00017f00000100000100000100000110dd7a2a3201abc37aabc37a10dd7a00017a585b0100010110dd7aabc37aabc37a10dd7a00017a585b0100010110dd7aabc37aabc37a10dd7a00017a585b0100010110dd7a00017a00000100000100000100000100000100000110dd7b2a3201abc37babc37b10dd7b00017b585b0100010110dd7babc37babc37b10dd7b00017b585b0100010110dd7babc37babc37b10dd7b00017b585b0100010110dd7b00017b00028000018000010110dd800000800000010000010000010000010000010000010000012a3201000001
@std/hint
=cold_path#9b73da66 00000000 1048576 000080
=no_inline#bdc64ade 00000000 2097152 000080
@std/io
=Printer_add_when_full#ee891a5f f6e1ac33 16384 abc3806a9080abc380000180000001000080000001
=Printer_flush#1e789cd6 587dfd9a 65536 abc38010dd0100010110dd8010dd8030fd01000080
=Reader_each_line#8fd762ed 312108df 64 000180abc39f00019f00018800019f10dd9fcb10881be588f08001abc38800018800010110dd881b7488abc38800018700017fbb3488000181000101ba6a9f000180303e9f000201b63a01585b01585b0100029fa83b9f00019f10dd9f10dd9fabc39fabc380000101000180000180abc39f000101abc39f00019f00017d00019fabc39f10dd9fabc39f00019f00010100019f00019f43af0110dd9fbb349f04ab012a328004ab01
=Reader_fill_slow#3e10b114 c6f3799b 1024 00028042c97654c880bb348010dd801b747a0001010001801b7482abc38010dd80bb3480000001000080
=Reader_open_redirected_input#2c96b242 de9496c7 1024 10dd8010dd0100008084d90100010100010100010110dd01585b01000101000001
=Reader_position#c9986f33 c2258c71 2097152 97f880
=Reader_read_chunk#5af0557d c4786cd3 1024 abc38030fd01000280cb1080000001ae92801b7480abc380f62f80a8ff80fcdf8082510110dd01bb340110dd0100010100010130fd0130fd01
=next#6daa90de 8043b997 1024 10dd8010dd807b81801030801b74780001789a5580cb1080cec48000018000010100010100010100010100000100010110dd808611800001803e800100010100010110dd0110dd013e800100010110dd01000101000101000101000101cb1001cb1001cec40100010100010100010100010100010100000100010110dd0100010100010110dd800000800000019fbd01000001000001000001000001000001000001000001
=with_stdout#0f9ca7f4 56735fc4 32768 93a280abc37e00017e000101c6417e10dd8000018000010110dd8000018000010110dd80abc380000080000001000001
@std/parallel
=zeros#36e59aa0 b4a98213 64 0001801b748bc6418b000080
=zeros#b97361f4 b4a98213 32 0001801b7497c64197000080
=zeros#de657585 b4a98213 64 0001801b748cc6418c000080
@std/prelude
=Bytes_find#318fd9d7 304e1fde 33554432 1b74801b748010dd80000168ee00807fbb740001801b748810dd8838b985e04088cad98000017ea8bc7d71fc5dae927d000180bb347a1b748210dd8238b97ce040825f7b7a310579f5787600016dbc7f7670276d00016d000163000080
=Bytes_find_by_lanes#c5cb509b 203b18ad 128 10dd80000001c78a8000000110dd80909d80abc30110dd01cb10011b740110dd013116016a690100010110dd016a6901000101000201000001000001bfb480bb3401cb1080585b7aef2a805da07f1b748592fc8538b901e04085f0807f1b748592fc8538b901e0408562bd7f1b748592fc8538b901e04085f0807f1b748592fc8538b901e04085b7157fcb107b00017a1b747f92fc7e38b901e0407ef0807a1b747f92fc7e38b901e0407e62bd7a000179000180a83b80a3b881fa757d34507d10dd7d31167b6a697900017c10dd016a690100010100027dcb1079cb100100010100020110dd790001799a627c00018010dd8000017910dd80000180abc301000101000101000080
=Bytes_find_in#3f42f744 dd8dc734 32768 1b74801b748010dd7f00016fee007f7fbb7d0001801b7488b75d88000188000101cfde8838b982e04088cad980000172a8bc8071fc01ae9280000180bb34011b7401b75d01000101000101cfde0138b901e040015f7b01310501f57801000101bc7f01702701000101000101000080
=Bytes_find_last#6553af4b 5760d688 128 1b74801b748010dd01000101ee000154c0800001801b748810dd8838b901e04088cad980000180190f01f0800171fc01cb100100010100010110dd8010dd01000001000001000080f08001bb34011b740110dd0138b901e040015f7b0156e60100000100000110dd010000011b7401725d01c42101000101
=Bytes_int_by_words#b349f68d 1361bb06 2048 303e80cb100186c80100010161ab0110dd011b7401503f0100010161ab0110dd0100010100010110dd0181c201000101000101503f0100010161ab0110dd0100010100010110dd010b600100010100010110dd01000101000001cb1080cb107d00027de6817d00010161ab7d10dd7d00017d000001cb107f33ef7f1b747f1b747f00010159407f10dd7fc93b7f000180cb1080909d80c93b8000010110dd8000018000010110dd80e76b80000080000001000001000001
=Bytes_is_utf#36479d57 28170a05 8388608 abc3800000802a3201
=Bytes_parse_any_digits#a853157b 0b24ce05 256 10dd800000010001801b74867c1385c93b841b748527898382188500018500010110dd851b7485bc938575a10100000132d801bb3485000001000080
=Bytes_quick_int#93b3fae6 a5684235 1048576 10dd801b7480000063cb108033ef801b74801b748000016e59408010dd803f52802a326f
=Bytes_span#d5b3fbc9 3cd1e861 65536 1b74801b747710dd69000101ee00697fbb770001771b747fb75d7f00017f000101cfde7f38b901e0407fcad977000177a8bc0171fc01ae9201000177bb34831b748cb75d8b00018b000101cfde8b38b901e0408b5f7b83310501f57883000180bc7f8370277900010100017910dd8000010100018010dd80662b800000802a3201
=Bytes_strip_suffix#ee20b2ae 553a35ed 4194304 cb1080f0808000028042c97e00007e
=Bytes_utf#caf78742 65965512 8388608 3e8080000080000001
=Chars_all#e0ffdfbb 0628ae9c 16384 000180abc384cb1083cb1083cb1083cb100110dd8310dd8310dd83cb1083cb1001cb1083cb1001cb1083cdcb010001830001830001838e5283000001000080
=F64_cos#d6c9c0b3 fa6cbc72 1048576 000280a9e48000028000017a000280a9e48000028072ef01565001852001746480d94080a2e87e5b577e035a8000017e51e57e000080
=F64_hypot#afaec856 fa103f4b 65536 9ec0801b74801b748000018028da805a9b80546680000001000080
=F64_sin#1d267d0f fa6cbc72 1048576 000280a9e48000028000017a000280a9e48000028072ef01565001852001746480d94080a2e87e5b577e035a8000017e51e57e000080
=Heap_clear#acaaf882 00000000 131072 000080
=Heap_new#b919ab2b 00000000 4096 000080
=Heap_pop_value#a339ef8a 816a1d2e 2097152 1b7480f0808000016310dd8010dd8000007e00017df4b382b931820001771b748210dd807d977c000180000182278982f4b37ebc937a00017e1b747f5fdb7e0001731b747e10dd7d7d977400017d00017e00027e00017b00007e000063
=Heap_push_value#0f27a528 4ee05454 4194304 f080801b74825fdb820001761b748210dd7f7d977500017f000182000282000180000080
=Heap_push_value#c885e718 4ee05454 131072 f080801b74805fdb010001011b740110dd017d9701000101000101000201000101000080
=Int_ilog#9ca84a9e b5b46cba 262144 9fb080
=Int_max_value#405fece4 00000000 65536 000080
=Int_with_commas#a9b94783 62aef67a 16384 30fd80
=Int_with_noun#f0aa4567 3cc6868c 16384 10dd8004ba6910dd80e21501e21580
=List_filled_with_copies#05312a0c 320fb825 1 0001801b749abb349a000080
=List_filled_with_copies#675685c0 320fb825 16 0001801b748bbb348b000080
=List_filled_with_copies#76615e60 320fb825 64 0001801b7491bb3491000080
=List_filled_with_copies#9625aebd 320fb825 32 0001801b748cbb348c000080
=List_followed_by#50c4b6f5 00000000 8192 000080
=List_followed_by#cbcdaddd 00000000 1024 000080
=List_shrink_to_fit#2c2cea0f 00000000 524288 000080
=List_shrink_to_fit#b4b08d3b 00000000 524288 000080
=List_shrink_to_fit#c60b85db 00000000 524288 000080
=LogLine_formed#bec5dee6 22255968 1 000180abc38d00028d10dd01422501cb108dcb10019e0e01cb108dcb108dcb108dcb100110dd8d10dd8d10dd8dcb108dcb1001cb108dcb1001cb108dcdcb0100018d00018d00018d00028da3b801758801585b8d00018d00018d00018d000080
=Map_clear#6f5a2069 5c146f1a 131072 1b74801b7467645267000167000280000067000080
=Map_clear#74f88bae 5c146f1a 131072 1b74801b746e64526e00016e00028000006d000080
=Map_clear#e0e884d8 5c146f1a 16384 1b74801b746d64526d00016d00028000006d000080
=Map_find#014faa82 eb2b450b 128 1b748000017e1b748310dd82000175bb348200017e00007e78a57e10dd7e585b7e43af0100017eabc301585b0143af0178a501abc30100010100010100000124e77ecad977c93b77000101a3b87d00010100017d00047e00007700007d825101000101000101000001000001
=Map_find#10655ba3 8c3a0502 2097152 1b74800001601b746500026400015cbb346400015f00006078a58010dd80585b8043af01000180abc301585b0143af0178a501abc30100010100010100000124e780d2607dc93b7d000168a3b87f00017800017f00048000007d00007f825178000175000177000078000001
=Map_find#2c70ec93 eb2b450b 4194304 1b74800001761b747910dd78000176bb347700017100007678a58010dd80585b8043af01000180abc301585b0143af0178a501abc30100010100010100000124e780cad97ec93b7e000168a3b87e00017600017e00048000007e00007e825176000168000176000076000001
=Map_find#45acec47 8c3a0502 32768 1b74800001801b748100027d000178bb347c00018000008078a57210dd72585b7243af01000172abc301585b0143af0178a501abc30100010100010100000124e772d2606bc93b6b000101a3b87100010100017100047200006b000071825101000101000101000001000001
=Map_find#497ddb21 d5a099e4 1048576 1b74800001801b74813e8081000180bb347d00017600008078a57810dd78585b7843af01000178abc301585b0143af0178a501abc30100010100010100000124e778599b78c93b78000101a3b86b00010100016b00047800007800006b825101000101000101000001000001
=Map_find#547bcaad d5a099e4 2097152 1b748000016c1b74713e8070000164bb347000016c00006c78a58010dd80585b8043af01000180abc301585b0143af0178a501abc30100010100010100000124e780599b7ec93b7e000165a3b87e00017600017e00048000007e00007e825176000169000176000076000001
=Map_find#643cedb4 d5a099e4 2048 1b748000017d1b747f3e807d000101bb347d00017d00007d78a57f10dd7f585b7f43af0100017fabc301585b0143af0178a501abc30100010100010100000124e77f599b75c93b75000101a3b87f00010100017f00047f00007500007f825101000101000101000001000001
=Map_find#966b9e02 d5a099e4 128 1b748000017f1b74813e808100017ebb348000017900007f78a57d10dd7d585b7d43af0100017dabc301585b0143af0178a501abc30100010100010100000124e77d599b7dc93b7d000101a3b87700010100017700047d00007d000077825101000101000101000001000001
=Map_find#d7c2cc5b 8c3a0502 524288 1b748000016c1b7470000270000166bb347000016c00006c78a58010dd80585b8043af01000180abc301585b0143af0178a501abc30100010100010100000124e780d26080c93b80000101a3b87200016d00017100048000008000007182516d00016d00016200006d000001
=Map_find_room_by_probing#0849ecd1 83fbf4f0 65536 0f7880585b6a78a580585b8043af014a6d8078a56246ba62000062abc380abc301585b0143af01585b010004800000010000802a3201000001
=Map_find_room_by_probing#45941139 83fbf4f0 65536 0f7880585b7678a580585b8043af014a6d8078a57046ba70000070abc380abc301585b0143af01585b010004800000010000802a3201000001
=Map_find_room_by_probing#4646eda5 83fbf4f0 131072 0f7880585b7778a580585b8043af014a6d8078a57446ba74000074abc380abc301585b0143af01585b010004800000010000802a3201000001
=Map_find_room_by_probing#df00bf61 83fbf4f0 128 0f7880585b8078a580585b8043af014a6d8078a57c46ba7c00007cabc37fabc301585b0143af01585b0100047f00000100007f2a3201000001
=Map_keys#64913cd2 320fb825 256 0001801b7486bb3486000080
=Map_keys#db9e863a 320fb825 4096 0001801b7492bb3492000080
=Map_new#52cf722f 00000000 2048 000080
=Map_new#7c36f79a 00000000 4096 000080
=Map_new#8c2f994c 00000000 4096 000080
=Map_new#e0ce8907 00000000 4096 000080
=Map_position_or_insert#6acf8443 3e30ce52 8192 abc380000001733c80
=Map_probe#8d54a152 ecea4d65 131072 43af801b7480aad68078a5800001011030801b7480000080000001599b723f52713f7e6f000001
=Map_probe#c19300c3 ff391fb3 512 43af801b7480aad68078a57b00010110307b1b747b00007b000001d2607f3f527f3f7e01000001
=Map_probe#d40c9df5 ff391fb3 262144 43af801b7480aad68078a57f00010110307f1b747f00007f000001d2607c3f527c3f7e6f000001
=Map_probe#f129f42e 0bb2b497 262144 43af801b7480aad68078a5800001011030801b7480000080000001cad9733f526f3f7e72000001
=Map_put#019df4fe abdf936e 1048576 cb10802a32011b748000016e1b74733e8072000101bb347200016e10dd6e0001011b746e00016e78a58010dd80585b8043af0124e780599b67c93b01000167a3b88000017800018010dd8000010110dd801b748000027fc4537c64527f000280000180a38f780001010001780005800001018cf58000bd78000180000080000001000001
=Map_put#61e8ca56 abdf936e 2048 cb10802a32011b748000017d1b747f3e807d000101bb347d00017d10dd7d0001011b747d00017d78a57f10dd7f585b7f43af0124e77f599b01c93b01000101a3b87f00010100017f10dd7f00010110dd7f1b747f000201c4537f64520100027f00017fa38f750001010001750005800001018cf57f00bd75000180000080000001000001
=Map_put#7bbe3691 cbac47ef 2097152 cb10802a32011b74800001741b747810dd77000170bb347700017310dd740001701b747300017378a58010dd80585b8043af0124e780cad970c93b7000016aa3b88000017800018010dd8000017010dd801b7480000280c45377645280000280000180a38f780001010001780005800001728cf58000bd78000180000080000001000001
=Map_put#8151d076 abdf936e 8192 cb10802a32011b74800001801b74813e807d000101bb347d00018010dd800001011b748000018078a57510dd75585b7543af0124e775599b01c93b01000101a3b87500010100017510dd7500010110dd751b7475000201c45375645201000275000175a38f700001010001700005800001018cf57500bd70000180000080000001000001
=Map_put#c3b424f0 ab9f33e2 128 cb10802a32011b74800001801b748100027e000101bb347e00018010dd800001011b748000018078a50110dd01585b0143af0124e701d26001c93b01000101a3b80100010100010110dd0100010110dd011b7401000201c45301645201000201000101a38f010001010001010005800001018cf50100bd01000180000080000001000001
=Map_put#ccc4953c ab9f33e2 524288 cb10802a32011b74800001601b7465000264000101bb346400016010dd600001011b746000016078a58010dd80585b8043af0124e780d26068c93b01000168a3b88000017800018010dd8000010110dd801b7480000280c45374645280000280000180a38f780001010001780005800001018cf58000bd78000180000080000001000001
=Map_put#f6a83158 ab9f33e2 16384 cb10802a32011b74800001801b748100027c000101bb347c00018010dd800001011b748000018078a57210dd72585b7243af0124e772d26001c93b01000101a3b87200010100017210dd7200010110dd721b7472000201c45372645201000272000172a38f6d00010100016d0005800001018cf57200bd6d000180000080000001000001
=Map_reserve#8466f5fe 84cc1651 512 cb108000007d993a7fcb10770e6f77000201c453776452010002771b74771b74772a327722880100007e
=Map_set#5006a091 ab9f33e2 2048 cb10802a32011b748000017a1b747f00027e000101bb347e00017a10dd7a0001011b747a00017a78a58010dd80585b8043af0124e780d26001c93b01000101a3b88000017100018010dd8000010110dd801b7480000201c4538064520100028000017fa38f770001010001770005800001018cf57f00bd77000180000080000001000001
=Map_set#8eeed642 cbac47ef 256 cb10802a32011b74800001801b748410dd84000101bb348400018010dd800001011b748000017f78a57a10dd7a585b7a43af0124e77acad901c93b01000101a3b87a00010100017a10dd7a00010110dd7a1b747a000201c4537a64520100027a00017aa38f790001010001790005800001018cf57a00bd79000180000080000001000001
=QuickHasher__visit_items_for_Hasher#4ffdd016 c7b0e752 2097152 9e688055c50165e501000101331480779b80779b01ec85801b748055c50165e501bc93011b74011b7401011e0155c50165e501000101331401779b01779b0160e101bb3401bb3401b27a801b74829e688055c50165e501000101331480779b01779b8060e180000080
=Set_add#24a23de4 28170a05 2097152 abc38000007e2a327e
=Set_add#94902922 28170a05 4194304 abc38000007e2a327e
=Set_add#a946ac48 28170a05 16384 abc3800000012a3280
=Set_add#c8e3a52b 28170a05 524288 abc3800000012a3280
=Set_add#d19b6440 28170a05 2048 abc3800000752a3280
=Set_clear#2d246c0e 4f99c18e 131072 2a3280
=Set_clear#90ecee49 4f99c18e 16384 2a3280
=Set_extend#21f580cd b4a98213 1024 0001801b7483c64182000080
=Set_extend#8592823e b4a98213 1048576 0001801b7482c64180000080
=Set_keys#73fb8379 4f99c18e 4096 2a3280
=Set_new#0f6175ef 4f99c18e 4096 2a3280
=Set_new#d330ba33 4f99c18e 4096 2a3280
=Set_of#edff9de6 da261cfa 512 43af801b748a3e808a10dd85c8c47fbb348a000080
=Set_put#080277aa 738c4209 1048576 136280
=Set_put#413eab12 738c4209 2097152 136280
=Set_put#90689a8a 738c4209 524288 136280
=Set_put#a30a9257 738c4209 16384 136280
=Set_put#d3461b4e 738c4209 2048 136280
=Slice_all#5d2af829 38b55e9b 2048 0001801b748010dd80bb3401000080000001
=Slice_all#8264dc04 3cf6e3e1 16384 0001801b74891b7489bb3489000001000080
=Slice_all#970db45a 5d486a3b 2048 0001801b74803e8080bb3401000080000001
=Slice_all#a1360b28 38b55e9b 16384 0001801b748410dd83bb3483000001000080
=Slice_all#f59f819a 38b55e9b 4194304 0001801b748610dd86bb348600007f00007d
=Slice_any#2258c0e5 0e95ed2a 524288 0001801b748410dd8310dd83585b80000182000283000001bb3483000080
=Slice_any#94b8fc97 b5d19281 524288 0001801b74852ae38400007ebb348400007e
=Slice_any#96a62722 bbc53896 1024 0001801b748210dd8200007ebb348100007e
=Slice_any#98b4fc5b e6f471de 524288 0001801b748175c28000007fbb347c00007c
=Slice_any#cfe1ca73 14ea2b65 16384 0001801b74891b7489000001bb3489000080
=Slice_any#e4718d98 8e672b92 64 0001801b74873e8087000001bb3487000080
=Slice_any#ef9d7fe7 bbc53896 16384 0001801b748910dd89000001bb3489000080
=Slice_any#f2cbdbe9 bbc53896 262144 0001801b748210dd82000080bb348000006b
=Slice_are_runs_mixed#0491c40e 9e58d13d 1024 ec0e801b74801b740100007866418010dd807d970100018000028076510110dd017d97010001013a6001000080
=Slice_are_runs_mixed#112f1867 c84d4c06 8192 ec0e801b74801b7401000075664180cda88000007a
=Slice_are_runs_mixed#68b8f869 9e58d13d 16384 ec0e801b74801b740100007866418010dd7d7d977a00017d00028076517f10dd7e7d977a00017e3a607f00007c
=Slice_are_runs_mixed#f2152c1c cd44e61e 2048 ec0e801b74801b7401000077a04380cdcb017d9780000280e4436ecdcb017d976e3a606e000080
=Slice_best_simd#68bc7915 89691481 1024 43af8054c8831b748c6d978ccdcb017d978c00028cbb348900018abb348cbb3482f080801b748a00028acdcb017d978a00028a000185000189bb348a1b74886d9788cdcb017d9788000288bb3482000188bb34881b74866d9786cdcb017d9786000286bb347e000186bb34861b7486000286cdcb017d9786000286000180bb3486000080
=Slice_best_simd#6c50560a 1c57b236 2048 43af8054c8821b748a46ba8a0001877d978910dd8a00018910dd870001817d978710dd8700018710dd810001807d977f10dd8100017f000280cdcb017d978000018000028abb348a000182bb348abb3480f080801b748a10dd8a0001887d978810dd8a00018810dd880001847d978710dd8800018710dd840001727d978410dd84000184000272cdcb017d977200017200028a000189000185bb348a1b748846ba880001867d978610dd8800018610dd860001837d978510dd8600018510dd8300017c7d978210dd8300018200027ccdcb017d977c00017c000288bb3487000183bb34881b748646ba860001857d978210dd8600018210dd850001847d978210dd8500018210dd8400017b7d978410dd8400018400027bcdcb017d977b00017b000286bb3485000183bb34861b748610dd860001857d978210dd8600018210dd850001847d978110dd8500018110dd8400017d7d978410dd8400018400027dcdcb017d977d00017d000286000184000184bb3486000080
=Slice_bucket_for#125cdf75 10e39cfc 1024 c641801b7485ba728410dd827d977e000182f0c584000080
=Slice_copy_each_from#302fd09a 47e387cb 16 585b801b748dbb348d000080
=Slice_copy_each_from#614c27b5 47e387cb 8192 585b801b748cbb348c000080
=Slice_copy_each_from#87a72b8c 47e387cb 2048 585b801b748ebb348d000080
=Slice_copy_each_from#8ed39dcb 47e387cb 1024 585b801b748bbb348b000080
=Slice_copy_each_from#ee2d320d 47e387cb 16384 585b801b7488bb3488000080
=Slice_copy_each_from#f74a54c2 47e387cb 64 585b801b7488bb3488000080
=Slice_find_buckets#0ea55cc7 6d473e85 2 585b8093a2913f7e911b7495ba729410dd937d97910001931f889410dd937d97920001931f889410dd937d97910001931f889410dd927d9791000192f0c5943130910001801b7480403001000080
=Slice_flatten#9f0c6171 320fb825 64 0001801b748bbb348b000080
=Slice_group_by_bucket#7087942b a3d4db4f 2 f10c801b7495cb10951b74950001957462950001801b748701ce870001801b7495cb10951b7495000195df6f951b749500019583b8952a3280
=Slice_insertion_sort_by_shifts#37a79e0d ea7506b5 32 585b801b748854c888f0807a1b748054c880f0807f00017abb3488000080
=Slice_insertion_sort_by_shifts#424ae9de d915745f 256 585b801b7483f578810001817d977910dd8100017910dd810001817d970110dd81000101000281cdcb017d9781000181000281f0807e1b7482f578820001827d977c10dd8200017c10dd820001827d970110dd82000101000282cdcb017d9782000182000282f0808100017ebb3481000080
=Slice_insertion_sort_by_shifts#6d5baf69 19868dba 65536 585b801b748354c88210dd807d977f000180000282f080811b748554c88510dd827d9782000182000285f08085000181bb3482000080
=Slice_insertion_sort_by_shifts#6e4808a9 be89c006 2048 585b801b7488c61687cdcb017d9787000287f080811b7486c61686cdcb017d9786000286f08086000181bb3487000080
=Slice_insertion_sort_by_shifts#729624b0 ea7506b5 65536 585b801b748854c888f080871b748c54c88cf0808b000187bb3488000080
=Slice_insertion_sort_by_shifts#84ce1d7d ea7506b5 256 585b801b748554c885f080801b748354c883f08082000180bb3485000080
=Slice_insertion_sort_by_shifts#999b298f ea7506b5 2048 585b801b748754c887f080751b747954c879f08078000175bb3487000080
=Slice_insertion_sort_by_shifts#99d21102 ea7506b5 65536 585b801b748354c882f080721b747454c872f08072000172bb3482000080
=Slice_insertion_sort_by_shifts#ee00a148 19868dba 32768 585b801b748854c88810dd887d9783000188000288f080791b747954c87910dd787d9773000178000279f08070000179bb3488000080
=Slice_is_sorted#b0019e98 10765772 2097152 0001801b7484e76b84cdcb847d9701000284bb3484000001000080
=Slice_is_sorted_by#db074cd8 10765772 16384 0001801b7489e76b89cdcb897d9701000289bb3489000001000080
=Slice_join_strs#0d181f9d aff00d68 16384 0001801b7482cdd2800001801b74821b748010dd6b1b746b00016b00010100016bbb3480000080
=Slice_leading_run#0e47a56c 8e77e8b8 4096 1216800000010001801b748554c88510dd847d9783000184a3b885000180bb34840001751b74800000800001781b747854c87810dd787d9776000178a3b878000178bb3472000101000078
=Slice_leading_run#16019b57 d9a8103a 8 1216800000010001801b749ed85b9e00017c7d979e10dd9e00019e00027ccdcb017d977c00017c00029e10dd9e00019e7d970110dd9e00010100029ecdcb9e7d970100019e00029e00019e10dd7e00017e7d970110dd7e00010100027ecdcb7e7d970100017e00017ea3b89e00017ebb349e00017e1b748000007f00017c1b7480d85b800001807d977c10dd8000017c000280cdcb017d978000018000028010dd7c00017c7d970110dd7c00010100027ccdcb7c7d970100017c00027c00017c10dd800001807d970110dd80000101000280cdcb807d9701000180000180a3b88000017cbb348000010100007c
=Slice_leading_run#16cdc6af d59cf346 16 1216800000010001801b7486f5788600017e7d978610dd8600018600027ecdcb017d977e00017ea3b886000180bb34860001771b748000007f00017d1b7480f5788000017f7d977d10dd8000017d00027fcdcb017d977f00017fa3b88000017dbb347f00010100007d
=Slice_leading_run#1881792a 4201cd91 512 1216800000010001801b7486f8fd86cdcb017d97860002865ac886cdcb867d97010002860001865ac880cdcb807d9701000180a3b886000180bb34860001011b74800000800001791b7479f8fd79cdcb017d97790002795ac879cdcb797d97010002790001795ac801cdcb017d9701000101a3b879000179bb3401000101000079
=Slice_leading_run#19d669f4 64fd1246 64 1216800000010001801b7489116d89000172bb34890001801b74800000800001011b7401116d01000101bb3401000101000001
=Slice_leading_run#313d9538 24cf1c2e 8 1216800000010001801b748df5788d00018d7d977c10dd8d00017c10dd8d00018d7d970110dd8d00010100028dcdcb017d978d00018da3b88d00017ebb348d00017e1b748000008000017a1b747af5787a00017a7d970110dd7a00010110dd7a00017a7d970110dd7a00010100027acdcb017d977a00017aa3b87a00017abb340100010100007a
=Slice_leading_run#32570b71 64fd1246 256 1216800000010001801b748a116d8a00017cbb348a00017f1b74800000800001011b7401116d01000101bb3401000101000001
=Slice_leading_run#360e1c5d 64fd1246 512 1216800000010001801b748a116d8a000172bb348a0001801b74800000800001701b7472116d72000170bb3470000101000070
=Slice_leading_run#72b2bc74 64fd1246 4096 1216800000010001801b748d116d8d00017fbb348c00017c1b74800000800001771b7477116d77000177bb3401000101000077
=Slice_leading_run#7af1b304 d2188523 1024 1216800000010001801b7487c61687cdcb017d9787a3b887000180bb34860001781b74800000800001771b7477c61677cdcb017d9777a3b877000177bb3401000101000077
=Slice_leading_run#7b743422 64fd1246 256 1216800000010001801b7483116d83000180bb34820001011b74800000800001011b7401116d01000101bb3401000101000001
=Slice_leading_run#bc447827 8e77e8b8 8192 1216800000690001801b748954c88910dd897d9782000189a3b88900017cbb348900017f1b74800000800001771b747754c87710dd777d9776000177a3b877000177bb3471000101000077
=Slice_leading_run#daf94504 64fd1246 8192 1216800000010001801b7482116d82000180bb34800001011b748000007e00017d1b747f116d7f00017dbb347c00010100007d
=Slice_leading_run#f55a212a 64fd1246 16 1216800000010001801b74a1116da1000177bb34a10001801b74800000800001011b7401116d01000101bb3401000101000001
=Slice_merge#05eddec7 8cdac8a3 16384 585b80000281ecbf7d1c097b1b7486ba498610dd857d97850001858bbf8610dd857d9785000185bc1c8654c87b54c87b30fd01c5ef801b748b00018b1b748c1b748b10dd8b7d978900018b00028b3f7e8a3f7e8b171680585b7e000080
=Slice_merge#0e621ab4 8cdac8a3 1024 585b80000280ecbf7b1c09791b747eba497d10dd7d7d977600017d8bbf7d10dd7d7d977600017dbc1c7d54c87954c87930fd01c5ef801b748c00018c1b748f1b748d10dd8d7d977f00018d00028d3f7e8d3f7e8c171680585b77000080
=Slice_merge#6e3cb1ec 3778cab7 64 585b80000283ecbf831c09811b74871fce8654c88154c88130fd01c5ef801b74820001801b74851b74853f7e843f7e80171680585b7f000080
=Slice_merge#b8846500 5bfc2ef7 8 585b80000282ecbf821c09801b748882dd880001887d978010dd8800018010dd880001887d970110dd88000101000288cdcb017d97880001886fa2880001887d978010dd8800018010dd880001887d970110dd88000101000288cdcb017d9788000188bc1c8854c88054c88030fd01c5ef801b74830001821b748210dd010001017d970110dd0100010110dd010001017d970110dd01000101000201cdcb017d97010001010002013f7e013f7e82171680585b01000080
=Slice_merge#ba32479a 8c6a5cc4 32 585b80000281ecbf7e1c097c1b748282dd8200017f7d978110dd8200018100027fcdcb017d977f00017f6fa28200017f7d978110dd8200018100027fcdcb017d977f00017fbc1c8254c87c54c87c30fd01c5ef801b74890001891b748b10dd8a0001817d978a10dd8a00018a000281cdcb017d978100018100028a3f7e8a3f7e89171680585b01000080
=Slice_merge#f1b5d18d 8637511a 2048 585b80000280ecbf7c1c097a1b74801c2e7fcdcb017d977fb4cb7fcdcb017d977fbc1c7f54c87a54c87a30fd01c5ef801b74890001891b748b5ac88acdcb017d978a00028a3f7e8a3f7e89171680585b74000080
=Slice_merge#f9999cb5 3778cab7 16384 585b80000282ecbf821c09801b74871fce8754c88054c88030fd01c5ef801b74820001801b74851b74853f7e843f7e80171680585b7d000080
=Slice_merge_pass#18c0d20c a85c2218 16384 585b801b7483821f82cb108254c88010dd787d97780001787479800001820002821b7482585b80000182000282d7108195b880000282585b7cd71082585b8095b8801b748756218710dd867d97860001868bbf8710dd867d9786000186250f8710dd867d97860001868bbf8710dd867d978600018667a98746ba802a7e80000101000280000180585b01000180000182bb3482000080
=Slice_merge_pass#4031ab3c a85c2218 1024 585b801b7483821f82cb108254c88110dd817d977c0001817479810001820002821b7480585b7b000180000282d7107f95b87e000282585b81d71080585b7d95b87e1b748456218310dd837d97790001838bbf8310dd837d9779000183250f8310dd837d977a0001838bbf8310dd837d977a00018367a98346ba7e2a7e7e00010100027e00017e585b0100017e000180bb3482000080
=Slice_merge_pass#9cd1bc19 d01e3630 32768 585b801b7483821f81cb108086e27d0001800002811b7480585b7d000180000281d7108095b87e000281585b7ed71080585b7f95b87e1b74845cc48446ba7e2a7e7e00010100027e00017e585b0100017e000180bb3481000080
=Slice_merge_pass#a641289e f28704c7 64 585b801b7483821f82cb1082f5787f00017c7d977e10dd7f00017e00027ccdcb017d977c00017c74797f0001820002821b7482585b7f000182000282d7108195b880000282585b7dd71082585b7f95b8801b74860b3a850001807d978510dd85000185000280cdcb017d97800001806fa2850001807d978510dd85000185000280cdcb017d97800001807448850001807d978510dd85000185000280cdcb017d97800001806fa2850001807d978510dd85000185000280cdcb017d978000018067a98546ba802a7e80000101000280000180585b01000180000182bb3482000080
=Slice_merge_pass#b27b7d53 a8209c76 2048 585b801b7483821f82cb1082c61681cdcb017d97817479810001820002821b7481585b80000181000282d7107e95b87d000282585b7ed71081585b8195b87d1b7482167081cdcb017d9781b4cb81cdcb017d9781c03a81cdcb017d9781b4cb81cdcb017d978167a98146ba7d2a7e7d00010100027d00017d585b0100017d000181bb3482000080
=Slice_merge_sort#4c2ee9df a536ca59 1024 585b801b7487e9228710dd877d9786000187c3c787d710800001801b748b4e668b1b748a10dd897d978800018970278a10dd897d978800018970278a10dd887d978600018870278a10dd897d978800018970278a10dd897d978800018970278a10dd897d978700018943af8a585b8700018b0001801b74830001811b748574218454c88417168410dd7e7d977e00017e0002840001840001750002840001751b7487f0738600018400018495b881000080
=Slice_merge_sort#54585be2 21db7318 4 585b801b7487aa46870001857d978510dd87000185000285cdcb017d9785000185c3c787d710800001801b748b4e668b10dd8b0001897d978a10dd8b00018a000289cdcb017d978900018982518b0001897d978a10dd8b00018a000289cdcb017d978900018982518b0001877d978b10dd8b00018b000287cdcb017d978700018782518b0001897d978a10dd8b00018a000289cdcb017d978900018982518b0001887d978a10dd8b00018a000288cdcb017d978800018882518b0001877d978b10dd8b00018b000287cdcb017d978700018743af8b585b8000018b0001801b74830001811b748574218454c88469d9840001827d978310dd84000183000282cdcb017d97820001820002840001840001010002840001011b7487f0738600018400018495b881000080
=Slice_merge_sort#5e9d0095 cd4924c4 8192 585b801b74860a4085d710800001801b74874e6686184586585b800001860001801b74820001801b748274218154c8811716810001810001680002810001681b7484f0738300018100018195b880000080
=Slice_merge_sort#75705682 a536ca59 1024 585b801b7487e9228710dd877d9781000187c3c787d710800001801b74864e66861b748410dd847d977f00018470278410dd847d977e00018470278410dd847d977f00018470278410dd847d977f00018470278410dd847d977e00018470278410dd847d977f00018443af84585b840001860001801b74820001801b748274218154c88517168510dd857d977e00018500028500017d00017f00028100017f1b7480f0737f00017d00018195b880000080
=Slice_merge_sort#75f97a34 cd4924c4 32 585b801b74840a4083d710800001801b74834e6682184580585b800001820001801b748100017d1b747f74217d54c87d17167d00017d00010100027d0001011b747ff0737e00017d00017d95b87d000080
=Slice_merge_sort#defd85d5 91f78538 512 585b801b74870da186cdcb017d9786c3c786d710800001801b74864e66865ac883cdcb017d978387d583cdcb017d978387d583cdcb017d978387d583cdcb017d978387d583cdcb017d978387d583cdcb017d978343af83585b840001860001801b74820001801b748274218054c881df2c81cdcb017d97810002810001800001710002800001711b7483f0738100018000018095b880000080
=Slice_order_first_run#135f0db8 4642c469 256 1216800002802a3280
=Slice_order_first_run#17a2795f 4642c469 1024 1216800002802a3280
=Slice_order_first_run#1c75c0b5 4642c469 512 1216800002802a3280
=Slice_order_first_run#4b5d50b8 4642c469 512 1216800002802a3280
=Slice_order_first_run#5390220e 4642c469 512 1216800002802a3280
=Slice_order_first_run#734af092 4642c469 4096 1216800002802a3280
=Slice_order_first_run#b512d9a7 4642c469 8192 1216800002802a3280
=Slice_order_first_run#fdcbd1ab 4642c469 8192 1216800002802a3280
=Slice_permute_in_place#267c0efb 51bf0d26 4 0001801b748f27908f1b748fe7168f000080
=Slice_permute_in_place#51d13be1 51bf0d26 512 0001801b748d27908d1b748de7168d000080
=Slice_prefetch#888c002f 00000000 1024 000080
=Slice_prefetch#b33a342c 00000000 131072 000080
=Slice_radix_pass#049b0df7 a5944176 1024 c5ef801b748f9a548f10dd800000010b6f80d71072997972000001ae1380bb3480ebf480000001c06d801b748fc5498f0001801b748a01ce8a0001801b748fb1038f1b748f00018f83b88fcb1080cb107d00008000016b1b74811b74811b748100000170f681cb1081cb108154c8814cfb7fbb348100006b
=Slice_radix_pass#65620e86 a5944176 4096 c5ef801b74919a549110dd800000010b6f80d71077997977000077ae1380bb3480ebf480000001c06d801b7491c549910001801b748f01ce8f0001801b7491b103911b749100019183b891cb1080cb10790000800001011b74011b74011b740100000170f601cb1001cb100154c8014cfb01bb3401000001
=Slice_radix_pass#d474cd4d a5944176 1 c5ef801b748f9a548f10dd800000010b6f80d71001997901000001ae1380bb3480ebf480000001c06d801b748fc5498f0001801b749001ce900001801b748fb1038f1b748f00018f83b88fcb1080cb10010000800001011b74011b74011b740100000170f601cb1001cb100154c8014cfb01bb3401000001
=Slice_radix_sort#7ed33621 30efa95f 256 000180cb1084cb1084cb1084ba4984af4a84f0808300018010dd840001831b74800000012a3280000001
=Slice_radix_sort#e51b5670 30efa95f 4096 000180cb1080cb1080cb1080ba4980af4a80f0800100018010dd800001011b74800000012a3280000001
=Slice_reverse_first#087c2e6f 52a62a5a 1024 16ba801b7480227301000080
=Slice_reverse_first#55e8fdbc 52a62a5a 512 16ba801b7480227301000080
=Slice_reverse_first#942de0f5 52a62a5a 512 16ba801b7480227301000080
=Slice_reverse_first#97a31c53 52a62a5a 4096 16ba801b7480227301000080
=Slice_reverse_first#9ad8022c 52a62a5a 8192 16ba801b7480227301000080
=Slice_reverse_first#eee84450 52a62a5a 8192 16ba801b7480227301000080
=Slice_reverse_first#fd00f2da 52a62a5a 512 16ba801b7480227301000080
=Slice_sort_by_saved_keys#6eb162e1 25864557 1024 cb108000017d1b74821b7482f8fd82cdcb017d97820002825ac880cdcb807d97010002800001805ac87fcdcb7f7d970100017f000282f0807fbb348100007dabc37f00000100017f1b748b92298b585b7f1b748bbb348b30fd7f
=Slice_sort_by_saved_keys#ce238363 75749c88 16 cb108000017e1b74811b7481d85b8100017a7d978110dd8100018100027acdcb017d977a00017a00028110dd800001807d970110dd80000101000280cdcb807d970100018000028000018010dd7c00017c7d970110dd7c00010100027ccdcb7c7d970100017c00017c000281f0807cbb348100007eabc37e00007d00017c1b748b31b48b585b7c1b748bbb348b30fd7c
=Slice_sort_keyed#884b34d1 3e67bcca 512 28da804e767f10dd800001011b74803e807f00017f585b7c10dd8000018010dd0110dd01000101ba8a01000101000080
=Slice_sort_keyed#b9b0d514 3e67bcca 131072 28da804e767510dd800001801b74763e8074000174585b7410dd7600017610dd5c10dd5c000101ba8a5c00015c000080
=Slice_sort_up_integer#c9766c82 71a52160 4096 22a9804e767110dd800001801b747a3e8068000168585b7a10dd7a00017a10dd0110dd01000101ba8a01000101000080
=Slice_sort_values#02d8a16b ee2a9368 256 cb1080585b80e5a6761b74761216760001751030731b747683b374585b7110dd741b74736d17017d970147800193a2011b74011b740110dd0110dd01000201000101cb0801f578010001017d970110dd0100010110dd010001017d970110dd01000101000201cdcb017d970100010100020100010192a301674c010002010002010001010001011b740100010143af0100010100017310dd73585b730001011b7401345001ca7701af4a01000201585b01bb340100010100017346ba760001760001010001011b7401585b011b7401df920110dd01000101ba8a01bb3401000101000101000080
=Slice_sort_values#075eb95f b48361ca 512 cb1080585b01e5a6801b748112168100017b1030801b748483b382585b8110dd821b74806d17017d970147800193a2011b74011b740110dd0110dd01000201000101cb0801c61601cdcb017d970100020100010192a301674c010002010002010001010001011b740100010143af0100010100018010dd80585b800001011b7401345001ca7701af4a01000201585b01bb340100010100018046ba8100018000017d00017b1b747d585b7c1b747edf927d10dd7d000179ba8a7cbb347d00017c00017b000080
=Slice_sort_values#46ebac9f cb1b6c0b 4096 cb1080585b7fe5a67c1b747c12167c00017c10306c1b746f83b36d585b6a10dd6d1b746c6d17017d970147800193a2011b74011b740110dd0110dd01000201000101cb080154c80100010192a301674c010002010002010001010001011b740100010143af0100010100016c10dd6c585b6c0001011b7401345001ca7701af4a01000201585b01bb340100010100016c46ba7c00017c0001010001011b7401585b011b7401df920110dd01000101ba8a01bb3401000101000101000080
=Slice_sort_values#87e4b39a cb1b6c0b 128 cb1080585b7ce5a67f1b747f12167f00017f1030711b747383b371585b0110dd711b74716d17017d970147800193a2011b74011b740110dd0110dd01000201000101cb080154c80100010192a301674c010002010002010001010001011b740100010143af0100010100017110dd71585b710001011b7401345001ca7701af4a01000201585b01bb340100010100017146ba7f00017f0001010001011b7401585b011b7401df920110dd01000101ba8a01bb3401000101000101000080
=Slice_sort_values#90fe345f 93e1ed8b 65536 cb1080585b80e5a6741b747412167400016d1030741b747983b378585b7810dd781b74746d176a7d970147806a93a2741b74741b747410dd7410dd6a00026a00016acb087454c87310dd707d977000017000027300017492a374674c640002630002010001610001631b746a00016a43af6100016a00017410dd74585b740001611b7469345068ca7768af4a68000268585b64bb346800016100017446ba7400017400016100015f1b7461585b5f1b7461df925f10dd5f000101ba8a5fbb345f00015f00015f000080
=Slice_sort_values#a49ffd81 cb1b6c0b 512 cb1080585b7fe5a67d1b747e12167e00017d1030781b747883b301585b0110dd011b74786d17017d970147800193a2011b74011b740110dd0110dd01000201000101cb080154c80100010192a301674c010002010002010001010001011b740100010143af0100010100017810dd78585b780001011b7401345001ca7701af4a01000201585b01bb340100010100017846ba7e00017d00017a0001781b747a585b781b747adf927810dd78000101ba8a78bb3478000178000178000080
=Slice_sort_values#cddf58e9 93e1ed8b 65536 cb1080585b80e5a67a1b747b12167b00017a1030741b747683b376585b7510dd761b74746d17017d970147800193a2011b74011b740110dd0110dd01000201000101cb080154c80110dd017d970100010100020100010192a301674c010002010002010001010001011b740100010143af0100010100017410dd74585b740001011b7401345001ca7701af4a01000201585b01bb340100010100017446ba7b00017a0001760001721b7475585b741b7477df927610dd76000172ba8a75bb3476000174000172000080
=Slice_sort_values#e74b3e8f cb1b6c0b 65536 cb1080585b80e5a6011b74011216010001011030011b740183b301585b0110dd011b74016d17017d970147800193a2011b74011b740110dd0110dd01000201000101cb080154c80100010192a301674c010002010002010001010001011b740100010143af0100010100010110dd01585b010001011b7401345001ca7701af4a01000201585b01bb340100010100010146ba010001010001010001011b7401585b011b7401df920110dd01000101ba8a01bb3401000101000101000080
=Slice_sort_values#efb20981 cb1b6c0b 65536 cb1080585b80e5a67a1b747a12167a00010110307a1b747c83b379585b7710dd791b747a6d17017d970147800193a2011b74011b740110dd0110dd01000201000101cb080154c80100010192a301674c010002010002010001010001011b740100010143af0100010100017a10dd7a585b7a0001011b7401345001ca7701af4a01000201585b01bb340100010100017a46ba7a00017a0001010001011b7401585b011b7401df920110dd01000101ba8a01bb3401000101000101000080
=Slice_try_insertion_sort#88847779 b300ffff 4096 44e7801b7491cb109100017d1b747f54c87ff0807d54c87d000068c5ef7dbb3491000080
=Slice_try_insertion_sort#b336d398 b300ffff 256 44e7801b7491cb10910001841b749254c892f0809254c884000076c5ef84bb3491000080
=Str_next_char#c6de41f8 e8b362df 131072 10dd8000007b1b747f3f527f75c2011b7401cb10012e1601253e010002010000012a3201
=Str_repeat#9d9cb531 f618b3a3 2048 cb108000007610dd801b74800000809f7f0195b80100010110dd010001018611010001010001015716011b7401a0f401000101000101000001
=Str_replace#182016af a1954905 128 10dd8010dd7e00017e1b748210dd81000101000181bb3481abc37e00010100017e10dd7e00007e0001011b747eabc37e3e80011b7401cb10012e1601253e010002012acb011b7401cb10012e1601253e01000101000201bb340100007e
=Str_slice#beb2a7ea f2b4592c 32768 cb1080cb1080cb10803e80801b7401cb10012e1601253e010002803e80801b7401cb10012e1601253e01000280000080000001
=Str_to_int#dc019548 28170a05 1048576 abc3800000802a3263
=Str_trim_end_chars#481b9cee 59dc4429 2097152 0001801b748154c88157ce81000101000281f0807b000080
=Str_trim_start_chars#a9429634 a8cbcff2 2097152 0001801b74801b748057ce80000101000280bb3467000080
=Str_with_commas#323e20a4 03ec5cc8 16384 0001801b7480cb1080cdcb80000101000280000180bb340100010110dd80000180000101cb1080f080010002800000011b7484cb1083cdcb83000101000283bb34838f698000018000010100018093a280e85b74abc380000180000101000080
=Text_add_any_int#d4608b4b bc03e0ef 524288 49ce801375011b7480380e800b6f011b7401278901406101b39c011b7401bd3f0157bf0136e1011b7401278901e88f01c67301b39c01
=Text_add_int#b94fedba f617a545 2097152 cb10801b7480271f7e585b7e000080
=Text_lower_after#8df804d4 cff5685e 512 0001801b74826792804ee380bb3480000080
=WordParts_list#fbe7c2b9 1abea02a 4096 0001800001841b748510dd8510dd8310dd8310dd83253e83000285bb348210dd8400018054c883bb34821b748510dd8410dd8310dd8310dd83253e83000284000181bb3483000180bb347f86447f5a647fbb34699def7f10dd0110dd0110dd01253e0100027f00017fbb3401000169abc367bb340100016700018310dd84000183000080
=add_cell#e222fd5b f94887c0 4194304 00bd8046ba801886808251702a3270000001
=array_of_copies#9fe33611 00000000 1024 000080
=array_of_copies#ab1d172d 00000000 1024 000080
=array_of_copies#b2d180ca 00000000 2048 000080
=array_of_copies#e5ef4689 00000000 2048 000080
=ascii_prefix_size#0c0b6378 aeaa3175 8388608 cb108030fd701b74801b748010dd7f00016cee007f7fbb7d0001801b7488cb108838b901e04088cad980000180a8bc0171fc01ae9201000180bb34781b7480cb108038b901e040805f7b78310501f57878000174bc7f7770270100010100010110dd80000101000180000080
=build_table#422e48f6 59939b62 1024 43af801b748010dd8010dd8000010110dd801b7480585b7a1b748110dd80585b8043af01bb3480585b801b749312e3933f7e9310dd80f43580bb34012a3201
=build_table#7e7983bf 59939b62 32 43af801b748010dd8010dd8000010110dd801b747d585b7f1b748510dd85585b8543af01bb3485585b801b748712e3873f7e8710dd80f43580bb34012a3201
=build_table#7f208fd2 59939b62 4096 43af801b748010dd8010dd8000010110dd801b747f585b7d1b748310dd83585b8343af01bb3483585b801b749112e3913f7e9110dd80f43580bb34012a3201
=build_table#ba28224b 59939b62 32 43af801b748010dd8010dd8000010110dd801b747f585b7c1b748210dd82585b8243af01bb3482585b801b748b12e38b3f7e8b10dd80f43580bb34012a3201
=build_table#c4df3f67 59939b62 128 43af801b748010dd8010dd8000010110dd801b747f585b7d1b748310dd83585b8343af01bb3483585b801b748a12e38a3f7e8a10dd80f43580bb34012a3201
=build_table#d57661d8 59939b62 16 43af801b748010dd8010dd8000010110dd801b7480585b781b747f10dd7e585b7e43af01bb347e585b801b749e12e39e3f7e9e10dd80f43580bb34012a3201
=build_table#dfb6d506 59939b62 32 43af801b748010dd8010dd8000010110dd801b7476585b801b748610dd86585b8643af01bb3486585b801b748612e3863f7e8610dd80f43580bb34012a3201
=build_table#ed94e942 59939b62 32 43af801b748010dd8010dd8000010110dd801b7476585b801b748610dd86585b8643af01bb3486585b801b748612e3863f7e8610dd80f43580bb34012a3201
=cell_of_entry#2c7c7fca 3885f9b4 16384 3e80803bab0120c1800002800001011030800001801b74856a558500008000028599c701fc4785bb3484345080bb34803c80010001800001857a0285000001
=cells_for#2e12c130 18dfdc31 8192 585b801b74831b7483000273c45383645273000283bc9381000080
=choose_index#ecc84296 f7564351 2097152 277280
=digits_to_ascii#dd655fda 268d4c75 524288 e8a1801b7486719c86000080
=each_step#46e865c4 6aed69e0 512 f42f800000809d1473
=eight_digits#3a62d901 e686137c 524288 0e9c80
=either#b5b41935 00000000 33554432 000080
=empty_proof_only#02c00ce0 00000000 16384 000080
=empty_proof_only#84a85548 00000000 1048576 000080
=empty_table#c4ae253a cb5e209e 8192 70278000017f000080
=ends_of_pairs#6ddd1899 fdcefa74 1024 13fa801b74837b1681000080
=fill_cell#cae1a22a 3f90226a 262144 3e808000000115bd80
=first_candidates#16b904da 85d58736 16 312a803450809c277e1b748a92fc8a38b97ee0408aa3b87e00017ebb340100017ea3b88000007eae927e1b748892fc8838b97ce04088f0807e1b748892fc8838b901e0408852047e
=first_index_in_long#149081fe 205fa464 4096 f080801b7485bb34851b748fb75d8f00018f0001012d8f8f00018f00010147578f00018f00010147578f00018f0001019a198f000285000101bb3485bb34801b748ab75d8a00018a0001012d8f8a00018a00010147578a00018a00010147578a00018a0001019a198a00028000010100018010dd80000080bb34011b7401b75d01000101000101cfde0138b901e040015f7b01d5e601f57801000001319901
=first_index_in_long#efe429f4 64989482 32768 f080801b7484bb34841b748eb1178e000284000180bb3483bb34771b7482b1178100027700017400017610dd80000076bb34821b748a10dd8a38b980e0408a5f7b82d5e680f5787f00000131997f
=first_index_in_long#f26f7ff3 7cfafb2c 32768 f080801b7485bb34851b748f74618f000285000101bb3485bb34801b748a74618a00028000010100018010dd80000080bb34011b7401af200138b901e040015f7b01d5e601f57801000001319901
=four_digits_to_ascii#121f4ab4 35a24ced 1048576 71f8801b7485719c84000080
=hypot_in_range#42a82fbd 0bf9fbf7 65536 ff8e80
=needs_larger_table#a3ba8fd3 87bdb215 262144 197980000280c45377645280000080
=next_lead#27c4a160 08711906 524288 e17b8000010110308010dd800002803bab0120c180000180e76b7199c701fc4771bb3470345068bb34683c8001000168000171cb1d710001801b7486a3b886e8658500028599c701fc4785bb3485345081bb34813c80660001810001857a02851b74804e7480000280137579000080
=plan_table#f67f095b 57e6c10a 8192 98d48000000100000178a58000018058f580253e80000080000001
=quick_hash_native#2acbe737 e1c1cc33 2048 9a598055c50165e501000101331480779b80779b01689e8055c50165e501000101331480779b01779b80689e8055c58065e580000180331480779b80779b01aeb080cb1080c99c807c990165e5011cd301000080
=quick_hash_native#4ff9f26e 874c574a 2097152 9a598055c50165e501000101331480779b80779b01689e8055c50165e501000101331480779b01779b80689e8055c58065e580000180331480779b80779b01689e8055c50165e501000101331480779b01779b80aeb080cb1080c99c017c998065e5801cd380000080
=quick_hash_native#52bdaf92 941ad7cc 524288 b3148065e501320d80ee007a1b747aa47c6765e567bb34676d3f7a65e57a00017acb1080d2e88065e5800001801b746ed5ee6e65e56e00016e55c50165e50100010100016e000180df6680cb1001c99c017c998065e5011cd380000080
=quick_hash_native#5ea7c945 e6c000c4 4194304 9a598055c50165e501000101331480779b80779b01aeb080cb1080c99c807c990165e5011cd301000080
=quick_hash_native#a9a845d5 e1c1cc33 32768 9a598055c50165e501000101331480779b80779b01689e8055c50165e501000101331480779b01779b80689e8055c58065e580000180331480779b80779b01aeb080cb1080c99c807c990165e5011cd301000080
=quick_hash_native#b4bb9b2e dfc4f138 256 a0c58055c50165e501000101331480779b80779b01aeb080cb1080c99c807c990165e5011cd301000080
=quick_hash_native#b52db376 e9cf7ed1 2097152 6f7880cb1080c99c017c998065e5801cd380000080
=quick_hash_native#eff78bf6 a3a7c776 64 a0c58055c50165e501000101331480779b80779b011c3a8055c50165e501000101331480779b80779b011c3a8055c50165e501000101331480779b80779b01aeb080cb1080c99c807c990165e5011cd301000080
=u64_mul_high#98b4209f 942dc7f2 16777216 b97480
=up_to_four_digits#4bbf96c5 61969e46 1048576 aa5280
=zero_item#5b02736b 00000000 131072 000080
=zero_item#b934d69f 00000000 4096 000080
=zero_item#d0857335 00000000 2048 000080
@std/system
=Disk_read_at_yielding_door#f16cd179 94ab10c6 1024 60d780000180000101000101000101000101cb108010dd80cb1080cb108010dd01585b01000101000080
=append_without_marks#23e2290f 28ab4c79 64 75c280000280cb1080000180000280cb1080000180000180000280000176abc38010dd80cb107af0807900027a00020170f601c06d011b7401cb10012e1601253e0100020170f601000101585b01000101585b80000180000076000080
=givens#11063e21 96709370 64 dbd3801b74832273810001801b748436e383000080
=has_mark#86c11b49 03c10b58 128 f080801b748510dd8546ba7946ba01000001bb3485000080
@unicode/unicode
=char_width#25fabeb6 611e89d9 32768 49ce80cb10801b748000018000018072c30170f60100010100010110dd01000101249a0170f60100010100010110dd0100010194a5011b74010001010001013fd080
=columns_by_chars#da678311 8a09a95e 4096 000180abc386cb108510dd0110dd01cb1001cdcb0100010100010100018500028500000105c285000080
=display_width#bff4d317 659a759b 4096 1b7480cb1001abc3800000802a3201
