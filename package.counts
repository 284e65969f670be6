@./bench/country
=Builder_add_connections#d5105953 711a5901 1 585b801b74a61216a6c641a21b74ab57e2aa0001a87d97a910ddaa0001a90002a8cdcb017d97a80001a83e80aa3776a80001aacb10a21b74a2a3b8a210dda21216a1516ea1bb34a6000080
=Builder_add_line#a17d2862 fbaf481a 512 d525801b74862273860001801b748b68048b0001801b748bbb348b1b748dd15a8d585b8a54c88cbb348bbb348b000080
=Builder_add_track_order#dd389a06 6a211354 1 585b801b74a6f578a610dda62e05a6bb34a6000080
=Builder_add_trip#0c91834a 05426650 32768 0b75801b748809de871a7487d2d0875fd487f35c870000010000013f5280
=Builder_gap#31315f0f 57ed0606 524288 4f2e80
=Builder_random_route#169d244f 0051d1d6 512 0001806e6f811b7483bb348196ec811b7488abc38881eb8681eb867c0e881b7481cb10801b748000008000017c
=Builder_scheduled#10f6a1b1 d46542e1 4194304 321180
=timetable_of#af619d69 2aaade4f 1 cc9e801b7494c6419430fd80
=withdrawal#79d52a1f 59304aae 32768 10dd80000080000001
@./bench/dispatcher
=Dispatcher_any_event#b72fcc77 b46e4e57 65536 44af80
=Dispatcher_apply#b2dd3569 d8c83baa 65536 82518030fd8010dd675b5767000001
=Dispatcher_ask#8cfd3196 71521ffd 8192 7a5f801b748cabc38cabc38cbb348c8251803d7780000001
=Dispatcher_break_or_restore#1f2a6d24 e325cb73 512 10dd80abc380f02f7df0807d00010110dd7d00007d00000145dd7ff0807f00010110dd7f00007f000001
=Dispatcher_charge#65eb42a2 13fc1f95 65536 3a7c80cb108000018014b401c96b80
=Dispatcher_mix#f928638f 9808cdb4 524288 8a8980
=Dispatcher_new#38f57d57 1ef0eac4 1 c0fd801b74aae4feaa0001a60001a1585ba8bb34aa000001000080
=Dispatcher_new_report#0df94734 62aef67a 65536 30fd80
=Dispatcher_next_report#7f9ddcb4 b43b6731 131072 10dd802a32018251802a327d9b4f7f2a327d54c87df0807d00010110dd7d00007d000001
=Dispatcher_note_order#29407d2e 583b4c05 524288 3fce8000007e17567e
=Dispatcher_rank#58793754 4550f03b 8 43af801b749ceddc9c585b801b749ce2089c000080
=Dispatcher_read_moves#b0d3418d 2d918453 65536 0001801b749210dd92c93b9200018710dd92000192953092af209010dd901b7475c93b86bb34921b74805e8c7dc93b7b4b5480
=Dispatcher_swap_trains#4a40addf fac06e5b 512 8e3f80091280585b80998c80585b800001801b7484eddc830001801b748474cf83abc3800001801b7483e3f0820001801b748521e485000080000075000074
=Dispatcher_up_to#48effb2e 142cfeb7 131072 30d580
=Dispatcher_work#c435cbdc 6dd199be 1 95b8801b7497c64197585b80cb10a160d7a1585b9443af9443af940001941b74a1c641a1585b9443afa1e8fba1585b9b42bba1585b8781aba195b8851b749f21e49f585b85a2aca10001851b749fc6419f585b850001a11b74a1bb34a1000080
=clearing#97ee549b 00000000 2048 000080
@./src/frontier
=Frontier_add_further#362f7ef2 200c825a 262144 70f68002ca80000001
=Frontier_new#a585026f 4f99c18e 4096 2a3280
@./src/graph
=Graph_assign_levels#83623974 15f8fdae 1 0001801b74a80aa3a80001801b74a810dda8c93b95bb34a810dd920001801b74a81b74a8000101bb34a800018010dd80ece2010000800001921b74a893a2a81b74a89e0ea893a2a81b74a85c0fa81b74ac25c1abb176a81b74ac1df6abd864aa0001a80001aabb34ab4039a81b74a87d1201000101bb3401bb34a881eb92
=Graph_connect#a317527d 51cead22 65536 0001801b7480dcb778909d78c93b781b747954c878e3cc73c93b78cad96c1b7468f0806800010110dd68000168fc7201ec0d68d46d0100016840396c3e5a78909d78b17678cad9011b7401f0800100010110dd01000101fc7201ec0d01d46d0100010140390193a278abc378000178000167bb34781b7480abc3010001010001010001671b7469c64167000067000080
=Graph_disconnect#8b5a71ab 7f5dd8fb 4096 302080
=Graph_new#e5ba6eea 5ef939a9 1 0001801b74aa3450aaac99aa6b0caa909daac93baa1b74aa54c8a8e3cc01c93baacad9991b7499f0800100019910dd99000101fc7299ec0d99d46d990001994039993e5aaa909daab176aacad9011b7401f0800100010110dd01000101fc7201ec0d01d46d01000101403901bb34aaabc380000080000001
=Graph_raise_above#cc97b1fd 9036d1c3 4096 2b008000007f04607cabc38610dd862a326fabc386030a861b748a1df68ad0c488000186abc387585b8644e787000188bb348a4039861b7486e66001000101abc301585b0144e701bb340100018600000100017c1b7486ccc08693a27cb7827c000001
=Graph_shortest_cycle_through#a24d5a27 c07e7e3d 16 ba8a80abc393000180abc387abc38710dd87dbd3801b7485227385000080000001000001abc3934039931b74971df697514c9500019343af94000195bb34974039931b7493abc30100010143af01bb3401000193000001
@./src/links
=Links_get#5a0dd6dd 1318f09a 524288 83d18000017d00017d000174000179585b7c000080000001
=Links_is_connection#f13abab2 447875d8 8192 999980
=Links_of#eaf50728 3ab3f3db 1 0001801b74aa405baafc729e0006aa0001a60001a600019e0001a8fc72a1bb34aa000001000080
=Links_set_in_force#2db5f4ee d46542e1 4096 321180
=Links_set_minimum#7cd202e4 d46542e1 1024 321180
=Links_transfer#b3445bde 5359a416 131072 ad92801b7486533486377684000186cacd80
=Links_truncate#1e7953eb 6c3dd4d9 16 0001801b7488c9fb88377688000188cb1080000180585b01cb1080cb1080cb1080baff801b7401a0d001dbd301cb1080000180585b01cb1080000180585b01000080
@./src/network
=Network_apply#69d13834 8dc57488 65536 1030801b748210dd80513a80bb3480abc380abc3800001801b748049ce7a585b7982517a3e8073000172bb347a0001801b748021e47a0001801b748493a2831b748310dd82513a8210dd83324c83bb3483b60b801b7480fe6978000080000067000001
=Network_attach#79cd46a6 a4bc79c9 65536 0001801b74803e807a000178bb347aabc380000080000067
=Network_change_links#602b536c 065c4679 65536 585b801b748400068343af7310dd78000178000170563e78837678fc726c000678000101000101000101000178c93b01000178bb348300000100000182518000008030fd67
=Network_check#eeaa6c55 f55202f6 65536 0001801b7484000683abc38300018300000110dd7900017310dd78000178000170000178909d79000001abc378abc3783af678585b01585b01abc301cad901585b0100010100027800017800010100010100000100010100010110dd7810dd78000001bb3478bb3483000001000001000080
=Network_delay#801fea74 6cd1a378 16384 fa8580
=Network_detach#9b4452aa a282dfd6 4096 abc380000001ef6980585b80000080
=Network_event#2c20a83a d46542e1 16384 321180
=Network_explain#e2c9076b 4dc7a4a5 8192 000180e39d8c27898c40390123268c00018c1b749000018f1b749393fb92bb348f686d8c27898cc93b01af208c00018a27898a04d48c00017fc93b8c1b7490be188f7f0b8e27898e403901a1788e10dd8c00018500018ccb108c00018c00018ebb348fc93b8c1b748cbe527f27897f403901a1787f10dd78000167000178cb1078000178bb347f00018c1b748c14348c10dd8c00018c00017f10dd8c00018cdbd3801b748a22738a000080
=Network_is_in_force#fe59e868 d46542e1 524288 321180
=Network_keeps_waiting#db37c5c3 ae827866 524288 be5280278980403901e31580278980403901fcdf80
=Network_link#1e6ed0e9 4f99c18e 524288 2a3280
=Network_new#705896d3 7d795a4a 1 abc380585b801b74aac7edaa432ba6bb34aa1b7480000180fd0980cb1080a4b7800000012a3201000001
=Network_note_changed#f618f829 40cf557a 8192 10dd803f48782a3280
=Network_rank_breaks#fad6abaf 63d13af7 8 0001801b74a13e80a1599ba100019cbb34a1d15a80cb1080cb1080baff801b7401a0d001dbd301837f802b1f80c0748043af801b748f1b748fbb348f10dd80000101bb34801b749cacf69c0001801b74800001801b749c00029c000101bb349c0001800001802a32802a32012a32012a3201
=Network_score#0d240cb5 f8ea1c00 131072 04ab80
=Network_score_break#346afd23 e931aeea 8192 909d800000013e80803e8080599b8030fd7e00007e000001
=Network_time#4118664d 27d53640 16384 909d80000001be5280278980403901000080
=worker#fad6abaf 38b3ab2a 2048 07ff80cb10800001801b74828dd1801b748cc6418cbb34800000802a32012a3201
@./src/nodes
=Nodes_add_broken#ba3bc4c1 d78ce36b 1024 6e57801b7480f0807e00017e10dd8000017efc727eec0d80d46d7e000180321180
=Nodes_edit_spill#5e56684d 628227cf 1024 6e57801b7401f0800100010110dd01000101fc7201ec0d01d46d0100010111ba80c93b80000080
=Nodes_edit_spill#f6cdfb4c 52c62da7 1024 6e57801b7401f0800100010110dd01000101fc7201ec0d01d46d010001016e5780599b80c93b01000080
=Nodes_first_wait#30507a3d 6af2c5dd 512 4039801b7484be1883cad9826e5780000180000182bb34834039801b748010dd016e5701000101bb3401000080
=Nodes_first_wait#3d4ca329 763c8c07 128 4039801b7484be1883cad98210dd81000180000182bb34834039801b748010dd7410dd70000170bb3474000080
=Nodes_new#7e8782b7 34b8719e 1 0001801b74a81f15a80001a64360a8cb10a80001a800010110dda8c93ba80001011a46a810dda80001a810dda848bb01cb100100010100010110dd01c93b01000101cad90100010110dd015f7b01585b01000101bb34a8000080
=Nodes_remove_broken#23323be6 4f99c18e 1024 2a3280
=Nodes_remove_follower#84473c56 ca39a110 4096 d7c2800001801b74823e8082000180bb3480000101000180585b0110dd80a50f80abc371c1fa01909d01b17601cad9011b7401f0800100010110dd01000101fc7201ec0d01d46d010001014039010001010000802a3201
=Nodes_remove_wait#b4f977d1 3c41e0f7 4096 b7e3800001801b74823e8082000180bb3480000172000180585b0110dd80bb34801b7482b379805f7b80abc373b17f73909d73c93b731b747354c873e3cc66c93b73cad9011b7401f0800100010110dd01000101fc7201ec0d01d46d010001014039010001730000802a3272
=Nodes_set_report#9bb1c4c6 fd55d79c 262144 909d80cb108000018000010110dd80c93b800001016e578000027d10dd7f00017f00017f10dd805f7b80585b72000080
=Nodes_unlink#4faaf4e5 62aef67a 4096 30fd80
=remove_from#69f88067 3c69fa8a 1024 1b74800001801b748010dd80000180bb3401000101000180585b0110dd8054c880f0808000010110dd80000080000001000001
@./src/passengers
=Tally_add_passengers#992caa82 1b7faa60 512 ec4680cb108000018000010110dd80c93b80000101cad98000018010dd805f7b80585b727f0b8027898040390179ab80
=Tally_change_for#5660bc0f fbc3072f 32768 abc380d7e080000001
=Tally_count_in#8fbe1e9d 9c758947 8192 10dd800002799e0e7643af771b747bc6417b000079000080
=Tally_count_out#4622d948 a6ad3d81 4096 10dd80abc37a8cb5771b747bc6417a799d7900007a000080
=Tally_total_without#3b3d90ee b9590155 131072 4b4b801b7480ae2a791c8180278980abc301000101686d01278901403901000101000101d21f80
=Tally_update#49ea6910 bfc8c0fb 65536 81eb801b7480c3c47b000080
=add_transfers#b586a9e9 181701cb 1 0001801b74a1f5e9a1cb10a10001a100010110dda1c93ba1000101cad9a10001a110dda15f7ba1585b01bb34a1000080
=deciding_events#8f201cac 00000000 512 000080
=loss_at#ae7c4d22 a6541861 131072 ee8f80278980abc301000101686d01278901403901000101000101542180278980abc301000101686d01278901403901000101000101cb10808b9d78278978abc301000101686d01278901403901000101000101f2d77828aa80000080
=loss_at#ec8c5920 8e83ba88 16384 69e780278980403901e31580278980403901cb1080e39d7f27897f403901f2d77f28aa7b000080
=transfer_of#df7e2f58 59304aae 262144 10dd80000080000001
=wait_for_later_service#cfe3338b 6dac5af2 131072 909d80cb1080cb1080baff801b7401a0d001dbd301217880
@./src/times
=Gains_clear#264ff6a8 1cb83504 131072 0001801b7487ccc087cb1080000180585b01000080
=Times_disturb#a693ec74 6fd4c0bc 524288 06a98093a27fcdcb7f1b7481ffda7fc1287e585b7dbb347f00017f000001000080
=Times_new#cdee2d65 5f60c788 1 43af801b74a810dda8ebc595bb34a81b7492000192a6f39681eb960001921b748000010100018010dd8000010100018010dd803887010001921b749800019800018c10dd9800019800018c10dd98d3bb98c1a998ffa198000001000192000180000292ec1492756992585b92585b010630923665920001881b748e43988d93a292cdcb921b74a8ffdaa8c128a8585b98bb34a80001921b7499f0809900019210dd99585b99000192000001000001000001000180000292000192000080
=Times_revisit#dc0f1c68 0a3568d0 262144 e39d802789804039011b74800001762789806614801b7401725d01c93b0110dd80000071686d80278980c93b01af2080000176278980ea0e80000178c93b801b7484be188361b083278983c93b01a1788310dd8000017700017fcb108000017f000183bb3483c93b801b7482686d80278980c93b01a1788010dd7a00016d00017acb107a00017abb348000018010dd80000180000178c5d080c93b80c93b801b74841df6837f0b82278982403901c2e882815480000282585b81000182bb3483c93b801b7480be5201278901403901c2e801815401000201585b01bb3401000080
=Times_settle#e79fa741 b8f5a1d3 65536 0001801b7488000187a6f38c81eb8c0001871b748200018000018010dd8200018000018010dd823887800001881b748800018500018710dd8800018500018710dd88d3bb85c1a983ffa183000001000188000180000288ec1488756988585b88585b010630883665880001871b748c43988c93a288cdcb881b7492ffda92c12892585b6ebb34920001881b7488f0808400018810dd88585b84000188000001000001000001000180000288000080
=Trial_free_plain#43535eb1 2ba8edaf 2097152 3beb80725d761030801b748525c1851030801b74844039841b748725c1861b748825c18710dd841b748725c186bb34840001801b748893a2881b74889e0e8793a2881b74884039881b748a25c1891b748b25c18a10dd871b748a25c18900018782ff8800017a420a881b748acad98acad9888ccc88000181c75e881b7488000187278986026488000101af208800018800017a00018810dd8810dd88e5c988d1b37f5b07881b748bcad98baf208846058a9e0e7abb348893a280dbc980000001
=Trial_move#096f2492 135f24dc 524288 a00180278980abc301000101686d0127890140390100010100010110dd80000076adf880d1b37de52680585b0193a2802a8d80c93b7fc93b801b74841df6837f0b82278982403901c2e88281548200028293a281cdcb811b7483ffda81c12880585b7dbb3481000181000001000182bb3483c93b801b7480be5201278901403901c2e80181540100020193a201cdcb011b7401ffda01c12801585b01bb3401000101000001bb3401000080000001
=Trial_new#da61a0d3 07d31ace 4096 cb1080cb1080cb1080baff801b7401a0d001dbd30130fd80
=Trial_run#fa667e09 c285a159 131072 76038000010127898087f5801b7484be18835f7b83585b82000183bb3483c93b801b7480a3b87a585b78bb347a585b801b7489000189a6f38d81eb8c0001891b748200018000018010dd8200018000018010dd823887800001891b748900018100018910dd8900018100018910dd89d3bb81c1a981ffa1810000010001890001800002892b0d893665890001881b748d43988c93a289cdcb891b7492ffda91c12891585b01bb34910001891b7489f0808300018910dd895de08300017a27898329d583000001000001000080
=earliest#1e0a3aeb 10f18459 262144 0001801b7482be5280278980403901fdc080000080
=earliest#b1fae52a 10f18459 524288 0001801b7483be5282278982403901fdc082000080
=earliest#b5a6a0e2 aee71420 524288 0001801b7483a00182278982abc301000101686d01278901403901000101000101fdc082000080
=revisit_in_place#4206b29c ac3872e9 1048576 28da80725d611030801b748625c1851030801b74854039841b748825c1861b748825c18810dd841b748825c186bb34840001801b748a93a28a1b748a9e0e8a93a28a1b748a40398a1b748d25c18c1b748e25c18d10dd8a1b748d25c18c00018a82ff8a00017c78e38a1b748ccad98ccad98a70fe8a000183c75e8a1b748a00018827898840c68a000101af208a00018a00018100018a10dd8acad98acb9b8a1b748dcad98daf208a226a8c9e0e7cbb348a099180
@./src/timetable
=Timetable_add_arrival#f3e50108 54282a56 262144 e21680
=Timetable_add_departure#d161dc6e 54282a56 262144 e21680
=Timetable_add_link#7bf843bf 54282a56 2097152 e21680
=Timetable_check#9a409cbf 18e0944a 1 1b74801b74800000010001801b74a895d3a80001801b74aaabc3aaabc3aaf4ecaa585ba6585ba6abc3a1d260a1585ba10001a10002aa0001aa00010100010100000100010100010110ddaabb34aa000001000080
=check_event#70caf2b4 54bced06 4194304 909d80000001000080
