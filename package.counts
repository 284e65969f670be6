@./bench/country
=Builder_add_connections#d5105953 711a5901 1 585b801b74a61216a6c641a21b74ab57e2aa0001a87d97a910ddaa0001a90002a8cdcb017d97a80001a83e80aa3776a80001aacb10a21b74a2a3b8a210dda21216a1516ea1bb34a6000080
=Builder_add_line#a17d2862 fbaf481a 512 d525801b74862273860001801b748b68048b0001801b748bbb348b1b748dd15a8d585b8a54c88cbb348bbb348b000080
=Builder_add_track_order#dd389a06 6a211354 1 585b801b74a6f578a610dda62e05a6bb34a6000080
=Builder_add_trip#0c91834a 05426650 32768 0b75801b748809de871a7487d2d0875fd487f35c870000010000013f5280
=Builder_gap#31315f0f 57ed0606 524288 4f2e80
=Builder_random_route#169d244f 0051d1d6 512 0001806e6f811b7483bb348196ec811b7488abc38881eb8681eb867c0e881b7481cb10801b748000008000017c
=Builder_scheduled#10f6a1b1 d46542e1 4194304 321180
=add_journeys#fbc79dc1 b0895f94 1 0d2f801b74aa10ddaafc72a1bb34aa585b801b7480000101aa9c01abc3010001011b74015334013776010001010001011b740146a301377601000101a95d01000101000101c12e01000080
=timetable_of#af619d69 2aaade4f 1 cc9e801b7494c6419430fd80
=withdrawal#79d52a1f 6c3db0c2 32768 00038010dd80000180000101000080000001
@./bench/dispatcher
=Dispatcher_any_event#b72fcc77 b46e4e57 65536 44af80
=Dispatcher_apply#b2dd3569 d8c83baa 65536 82518030fd8010dd675b5767000001
=Dispatcher_ask#8cfd3196 71521ffd 8192 7a5f801b748cabc38cabc38cbb348c8251803d7780000001
=Dispatcher_break_or_restore#1f2a6d24 e325cb73 512 10dd80abc380f02f7df0807d00010110dd7d00007d00000145dd7ff0807f00010110dd7f00007f000001
=Dispatcher_charge#65eb42a2 13fc1f95 65536 3a7c80cb108000018014b401c96b80
=Dispatcher_mix#f928638f 9808cdb4 524288 8a8980
=Dispatcher_new#38f57d57 1ef0eac4 1 c0fd801b74aae4feaa0001a60001a1585ba8bb34aa000001000080
=Dispatcher_new_report#0df94734 62aef67a 65536 30fd80
=Dispatcher_next_report#7f9ddcb4 b43b6731 131072 10dd802a32018251802a327d9b4f7f2a327d54c87df0807d00010110dd7d00007d000001
=Dispatcher_note_order#29407d2e 583b4c05 524288 3fce8000007e17567e
=Dispatcher_rank#58793754 4550f03b 8 43af801b749ceddc9c585b801b749ce2089c000080
=Dispatcher_read_moves#b0d3418d 2d918453 65536 0001801b749210dd92c93b9200018710dd92000192953092af209010dd901b7475c93b86bb34921b74805e8c7dc93b7b4b5480
=Dispatcher_swap_trains#4a40addf 52c95ed4 512 8e3f80091280585b80998c80585b800001801b74842be9830001801b748404d283abc3800001801b7483e3f0820001801b748521e485000080000075000074
=Dispatcher_up_to#48effb2e 142cfeb7 131072 30d580
=Dispatcher_work#c435cbdc 6dd199be 1 95b8801b7497c64197585b80cb10a160d7a1585b9443af9443af940001941b74a1c641a1585b9443afa1e8fba1585b9b42bba1585b8781aba195b8851b749f21e49f585b85a2aca10001851b749fc6419f585b850001a11b74a1bb34a1000080
=clearing#97ee549b 00000000 2048 000080
@./src/frontier
=Frontier_new#a585026f 4f99c18e 4096 2a3280
=add_further#a40e05b5 4f99c18e 262144 2a3280
@./src/graph
=Graph_assign_levels#83623974 05be8e39 1 0001801b74a80aa3a80001801b74a810dda8c93b95bb34a810dd920001801b74a81b74a8000101bb34a800018010dd80ece2010000800001921b74a893a2a81b74a89e0ea893a2a81b74a85c0fa81b74ac25c1ab30c3a81b74abc1faaac93baa9370017d12aa0001a8bb34aabb34a881eb92
=Graph_connect#a317527d f78b2c31 65536 bb34801b74806f9a78909d78c93b781b747bf5787a54c878e3cc7300017ac93b78cad96c1b7468f0806800010110dd68000168fc7201ec0d68d46d0100016840396c1b4778909d78b17678cad9011b7401f0800100010110dd01000101fc7201ec0d01d46d01000101403901a36f78abc378000178000167bb34781b7480abc3010001010001010001671b7469c64167000067000080
=Graph_disconnect#8b5a71ab ee386869 4096 fa6f80
=Graph_new#e5ba6eea a5646f5d 1 585b801b74aa3450aaac99aab088aa909daac93baa1b74adf578ac54c8a8e3cc010001acc93baacad9991b7499f0800100019910dd99000101fc7299ec0d99d46d990001994039991b47aa909daab176aacad9011b7401f0800100010110dd01000101fc7201ec0d01d46d0100010140390121e4aaabc380000080000001
=Graph_raise_above#cc97b1fd c2f8dc98 4096 2b008000007fabc37c93a27ccdcb7c1b74861ee6863d0c8600000100007c0000012a326f
=Graph_shortest_cycle_through#a24d5a27 8fccf9b5 16 ba8a80abc393000180abc387abc38710dd87dbd3801b7485227385000080000001000001abc393bb2a931b7497c1fa95c93b95937001abc39543af94bb3495000001
=raised_levels#a407145d 5beb918c 1024 55b580abc38a10dd8a000073abc38a37ae8a1b748dc1fa8cc93b8c937001e6608cabc38b585b8a44e78bbb348c000001000080
@./src/journey_tally
=Journeys_after_breaking#1606f8af 92979416 131072 abc380ba8a010001801b7480440301278901abc301000101686d01278901403901000101000101585b011b74010001011b7401533401377601000101cb10011b7401253e01000201000101bb3401000101000201585b011b7401174f01a8a7010002010001011b7401533401377601000101cb10011b7401253e01000201000101bb3401000101000101000201c93b01612c01000080
=Journeys_update#1720e0dc 506c8cb9 65536 585b801b7480dbb501585b01585b01bb340110dd800001011b7401bb3401585b010001801b7480c64101000080
=Journeys_users_of#3baf8cbb eaba5ee1 131072 585b801b7481abc37f585b01bb347f000080
@./src/links
=Links_get#5a0dd6dd 1318f09a 524288 83d18000017d00017d000174000179585b7c000080000001
=Links_is_connection#f13abab2 447875d8 131072 999980
=Links_of#eaf50728 e2561806 1 ba8a801b74aa8376aafc729e0006aa0001a60001a600019e0001a80001a121e4aa000001000080
=Links_set_in_force#2db5f4ee 7f5dd8fb 4096 302080
=Links_set_minimum#7cd202e4 7f5dd8fb 1024 302080
=Links_transfer#b3445bde 5359a416 131072 ad92801b7486533486377684000186cacd80
=Links_truncate#1e7953eb b494584e 16 0001801b7488c9fb88377688000188cb1080000180585b01cb1080cb1080cb1080baff801b7401a0d001dbd301cb1080000180585b01cb1080000180585b0104ab80
@./src/network
=Network_apply#69d13834 f2b19349 65536 1030801b748210dd8000018010dd79000101513a80bb3480abc380abc380585b801b748049ce7a585b794de07ad26073000172bb347a43af801b7480af297aabc37343af73c6417a0001801b748493a2831b748310dd8200018210dd76000101513a8210dd8310dd8300018010dd82c93b8210dd7a6e5701f2d7011b5f01cb1001cdcb0100000100017a10dd83324c83bb3483ce38801b7484000983585b01585b01bb3483000001f080801b7480fe69018676801b7480fe69782a3280000067000001
=Network_check#eeaa6c55 2629c8b1 65536 0001801b74846a8c83abc383000183000001abc30100010100000110dd7900017310dd78000178000170000178909d79000001abc378abc3783af678585b01585b01abc301585b0100027810dd78cad90100010100017800010100010100000100010100010110dd78cb1078000001000178000001825101cb1001000001bb3401000001909d01000001bb3483000001000080
=Network_delay#801fea74 6cd1a378 16384 fa8580
=Network_event#2c20a83a d46542e1 16384 321180
=Network_explain#e2c9076b a83c368b 8192 000180e39d8c27898c40390123268c00018c1b749000018f1b749393fb92bb348f686d8c27898cc93b01cad98c00018a12be8a0c8c8c00017ff26e8c1b748fb17f8ec93b8e93707fbe528e27898e403901a1788e10dd8c00018500018ccb108c00018cbb348e00018c1b748c14348c10dd8c00018c00017f10dd8c00018cdbd3801b748a22738a000080
=Network_heads_of_groups#f6afa5aa 55db234c 8 585b801b74a13e80a17f0ba12789a1403901e315a12789a140390110dda1abc39c00019c00019cbb34a1000080
=Network_is_in_force#fe59e868 d46542e1 524288 321180
=Network_link#1e6ed0e9 4f99c18e 524288 2a3280
=Network_passenger_delay#2a15e1e0 ea0621ff 131072 b2a980
=Network_rank_breaks#fad6abaf 61e18262 8 7c3280cb1080cb1080baff801b7401a0d001dbd301837f802b1f80c0748043af801b749c1b749c1b749c00019cbb349cbb349c2a32802a32012a32012a3201
=Network_score#0d240cb5 91430282 131072 6a0f80
=Network_score_break#346afd23 4abda410 8192 909d800000013e80803e80807f0b80278980403901e3158027898040390110dd8030fd7e2a327e000001
=Network_score_each#2520aaf7 30ee5a9c 2048 585b801b748cc6418c000080
=Network_tied_at#cf643237 29ccfb82 131072 c468801b7484b17f83c93b8393707abe5283278983403901e3158327898340390110dd833e8080000180bb34832a3280
=Network_time#4118664d 27d53640 16384 909d80000001be5280278980403901000080
=attach#7aeca40f 069af0c2 65536 0001801b74805c3f7a000178bb347aabc380000080000067
=change_links#87dd5b06 9fc2424d 65536 585b801b7484aa138343af7310dd78000178000170563e781ba878fc726c00067800010100010100010100017800010143af78bb348300000100000182518000008004ab67
=detach#811797b6 58544f91 4096 abc3800000013eac80585b80000080
=ends_of_runs#19dc0c63 9a2f8bdf 1 0001801b74aac7edaa432ba6bb34aa000080
=worker#fad6abaf de9223ed 2048 07ff80cb10800001801b7482b6dd800000802a32012a3201
@./src/nodes
=Nodes_add_broken#ba3bc4c1 33366c2d 1024 6e57801b7480f0807e00017e10dd8000017efc727eec0d80d46d7e000180302080
=Nodes_close_spill#684ef4ad c2e81315 16384 28be80dbb57bc93b78000080
=Nodes_first_wait#3d4ca329 a99022a4 128 c468801b7481b17f81c93b8193707010dd81000080bb347d000001
=Nodes_first_wait#7b927127 2f402646 512 c468801b7480b17f80c93b809370016e5780000080bb3401000001
=Nodes_new#7e8782b7 668d118a 1 0001801b74a89e65a80001a6c9a5a8c93b017506a80001a60001a6909da8cb10a80001a800010110dda8c93ba800010110dda80001a80002a8c93b01bb34a86b7480
=Nodes_remove_broken#23323be6 f822d40b 1024 940d80
=Nodes_remove_follower#84473c56 cb417923 4096 b63a80cb1601909d01b17601cad9011b7401f0800100010110dd01000101fc7201ec0d01d46d01000101c93b01585b012a3280
=Nodes_remove_wait#b4f977d1 929fa820 4096 b63a80c19e73909d73c93b731b7476f5787554c873e3cc66000175c93b73cad96b1b7401f0800100010110dd01000101fc7201ec0d01d46d01000101c93b6b585b732a3280
=Nodes_report_of#c389719c d6d6094c 512 2e128000010110dd8010dd800001804ea970000080
=Nodes_set_report#9bb1c4c6 c1e316e6 262144 10dd80563b7f0001011b747ff0800110dd7f000101cb107fcb107f00017f00010110dd7fc93b7f00010100017f00017f00027d00017b00017b00017d10dd80cad9011b7401f0800100010110dd01000101fc7201ec0d01d46d01000101000101403980cad980000180a3b8806e577210dd01000101000172a25680585b72000080
=Nodes_take_out_follower#0fd7960b cd2e2e9e 4096 12cd8077b4010002805a85800001801b74823e8082000180bb3480000101000180585b0110dd801c19809e0e012a3280
=Nodes_take_out_wait#0f852e4e 9d10b251 4096 b7e3800001801b74823e8082000180bb3480000175000180585b0110dd800001801b74831b748214f780bb3482c93b80ec7a752a3280
=Nodes_unlink#4faaf4e5 62aef67a 4096 30fd80
=remove_from#69f88067 3631438d 1024 1b7480f57880f080801b746e00016e1b746e10dd6e00016ebb340100010100016e585b0100016e10dd8054c880f0808000010110dd80000080000001000001
=remove_from#fd0eece4 72d18bde 128 1b7480c06d80f080801b74760001761b74763e8076000176bb3401000101000176585b0100017610dd8054c880f0808000010110dd80000080000001000001
@./src/passengers
=Tally_add_passengers#992caa82 f15edda5 512 ec4680cb108000018000010110dd80c93b8000010110dd80cad9011b7401f0800100010110dd01000101fc7201ec0d01d46d01000101000101c93b80cad980000180a3b880cad972000172937072cd4980585b727f0b8027898040390179ab80
=Tally_after_breaking#19067165 e3868be2 131072 1583801b7480f45c79278979abc301000101686d01278901403901000101000101f94b79278979abc301000101686d01278901403901000101000101812c79278979abc301000101686d012789014039010001010001011b7479179a75d2ae790001801b7482f45c80278980abc301000101686d01278901403901000101000101f94b80278980abc301000101686d01278901403901000101000101812c80278980abc301000101686d012789014039010001010001011b7480179a8068dd80594e80bb3480b2a980
=Tally_change_for#5660bc0f fbc3072f 32768 abc380d7e080000001
=Tally_count_in#8fbe1e9d 4ec3c06a 8192 10dd800002799e0e7643af771b747bc6417b2a3279000080
=Tally_count_out#4622d948 eb950a87 4096 10dd80abc37a8cb5771b747bc6417a799d792a327a000080
=Tally_update#49ea6910 57379432 65536 81eb801b7480cd547b27897b4039011dc27b27897b403901bdb77b27897b4039011b747b179a77e5a47b000080
=add_transfers#b586a9e9 5e02793a 1 0001801b74a1f5e9a1cb10a10001a100010110dda1c93ba100010110dda1cad9011b7401f0800100010110dd01000101fc7201ec0d01d46d01000101000101c93ba1cad9a10001a1a3b8a1cad901000101937001cd49a1585b01bb34a12a3280
=deciding_events#8f201cac 00000000 512 000080
=remove_repeats#b0068d7c 62aef67a 131072 30fd80
=transfer_of#df7e2f58 59304aae 131072 10dd80000080000001
=wait_for_later_service#cfe3338b 6dac5af2 131072 909d80cb1080cb1080baff801b7401a0d001dbd301217880
@./src/times
=Gains_clear#264ff6a8 1cb83504 131072 0001801b7487ccc087cb1080000180585b01000080
=Times_disturb#a693ec74 2985346e 524288 0fa58000017f1b7481a22f7fec147ecdcb7e00000175217dbb347f00017f000080
=Times_new#cdee2d65 e9a8e49d 1 6329801b74a810dda89e0e95bb34a8585b801b7492000192a6f39681eb960001921b748000010100018010dd8000010100018010dd803887010001921b749800019800018c10dd9800019800018c10dd98d3bb98c1a998ffa1980000010001920001800002923bdd92a80192585b92585b010630923665920001881b748e43988d0001921b74a8a22fa8ec14a8cdcba8000001752198bb34a80001921b7499f0809900019210dd99585b99000192000001000001000180000292000192000080
=Times_revisit#dc0f1c68 2fdd87d6 262144 be52802789804039016e578000017612be803aee805cd2801b7483c1fa82c93b82937001be5282278982403901c2e882815480000282585b81bb3482000180f7ed801b7480b17680af2001725d01c93b01825180000071686d80278980c93b01cad98000017612be80463580000178673a801b7484b17f84c93b83937080be5284278984403901a1788410dd80000177000180cb1080000180bb348400018010dd80000180000178c5d080c93b80000080
=Times_settle#e79fa741 1aab4c80 65536 43af801b7488000187a6f38c81eb8c0001871b748200018000018010dd8200018000018010dd823887800001881b748800018500018710dd8800018500018710dd88d3bb85c1a983ffa1830000010001880001800002883bdd88a80188585b88585b010630883665880001871b748c43988c0001881b7492a22f92ec1492cdcb9200000175216ebb34920001881b7488f0808400018810dd88585b84000188000001000001000180000288000080
=Trial_free_plain#43535eb1 f968aa31 2097152 3beb80725d761030801b748525c1851030801b74844039841b748725c1861b748825c18710dd841b748725c186bb34840001801b748993a2881b74889e0e8893a2881b74884039881b748b25c18a1b748b25c18b10dd881b748a25c18900018728be8800017a420a881b748acad98acad9888ccc88000181c75e8810dd8800018712be86026488000101af208800018800017a00018810dd8810dd88e5c988d1b37fd251881b748bea078baf208846058a585b88a15a7abb348993a280dbc980000001
=Trial_move#096f2492 d9a8d052 524288 a00180278980abc301000101686d0127890140390100010100010110dd8000006dadf880d1b37de52680585b017e34802a8d80c93b7f5cd2801b7483c1fa82c93b82937001be5282278982403901c2e8828154820002820001811b7483a22f81ec1480cdcb8000000175217dbb3481000181bb3482000080000001
=Trial_new#da61a0d3 c5dae2f2 4096 cb1080cb1080cb1080baff801b7401a0d001dbd30104ab80
=Trial_run#fa667e09 e4b64c1f 131072 e14e8000010112be803b2c801b7484b17f83c93b8393707a0001831b7485533483377678000183cb10831b7483253e83000283be52822789824039015ee882bb3483585b801b7489000189a6f38d81eb8c0001891b748200018000018010dd8200018000018010dd823887800001891b748900018100018910dd8900018100018910dd89d3bb81c1a981ffa1810000010001890001800002892b0d893665890001891b748d43988c0001891b7492a22f91ec1491cdcb91000001752101bb349143af891b7489f0808300018910dd896e578300017a12be838d6c83000189000001000080
=earliest#4efc8710 aee71420 262144 0001801b7482a00180278980abc301000101686d01278901403901000101000101fdc080000080
=earliest#880def93 1160b06f 262144 0001801b7484cad983000178a00183278983abc301000101686d01278901403901000101000101000183fdc083000080
=earliest#99606d73 10f18459 262144 0001801b7482be5280278980403901fdc080000080
=earliest#c0ec04b1 8896ba30 262144 0001801b7484cad983000177be5283278983403901000183fdc083000080
=revisit_in_place#4206b29c 52cb89ff 1048576 28da80725d611030801b748625c1851030801b74854039841b748825c1861b748825c18810dd841b748825c186bb34840001801b748a93a28a1b748a9e0e8a93a28a1b748a40398a1b748d25c18c1b748e25c18d10dd8a1b748d25c18c00018a82ff8a00017c78e38a1b748ccad98ccad98a70fe8a000183c75e8a10dd8a00018812be8840c68a000101af208a00018a00018100018a10dd8aa3b88a59608a1b748dea078daf208a78ce8c00018a4f398a9e0e7cbb348a099180
@./src/timetable
=Timetable_add_arrival#f3e50108 54282a56 262144 e21680
=Timetable_add_departure#d161dc6e 54282a56 262144 e21680
=Timetable_add_link#7bf843bf 54282a56 2097152 e21680
=Timetable_check#9a409cbf 5cfe5ee2 1 1b74801b74800000011b74800000010001801b74a895d3a80001801b74aaabc3aaabc3aaf4ecaa585ba6585ba6abc3a1585ba10002aa10ddaad260a10001010001aa00010100010100000100010100010110ddaabb34aa0000010001801b7480825101bb3401000001000080
=check_event#70caf2b4 54bced06 4194304 909d80000001000080
