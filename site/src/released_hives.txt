hatchling-1 1o200o3l3l5242 1121100 [0]
hatchling-2 1o210o0l315o4l 2111221 [5]
hatchling-3 112o014l3l5l4l 2221111 [0]
hatchling-4 1o21015l3l5l40 1221110 [1]
hatchling-5 1o21014l3l514l 2121121 [5]
hatchling-6 10220o3l3l5o4o 0021111 [5]
hatchling-7 1o2l0o323l5o40 1121120 [1]
hatchling-8 1l210021325l4o 1211012 [0]
hatchling-9 1o220o2l305142 2111021 [0]
hatchling-10 1o2l0l3o31514l 2111221 [0]
hatchling-11 1o200o21325o4l 2011011 [2]
hatchling-12 10200o2o3l5o40 0021111 [0]
hatchling-13 122o025l305l40 0201111 [0]
hatchling-14 102o022o3o5l4o 0201111 [4]
hatchling-15 1o20012o3o514l 2011211 [4]
hatchling-16 122l002l315o4o 0101121 [6]
hatchling-17 102o0l5o3o514o 0111221 [0]
hatchling-18 122o0o3l3l5o42 0221110 [1]
hatchling-19 1o2l004l3o5o4l 2101121 [0]
hatchling-20 1l2l005o3o5o4o 1101122 [0]
hatchling-21 11210l1o3o5042 2111201 [0]
hatchling-22 122l0o3l3l5o41 0121121 [6]
hatchling-23 1o2o0251305o4l 2101121 [0]
hatchling-24 102o0o3l3l5l40 0221111 [0]
hatchling-25 122l0o2l3l514o 0121121 [6]
hatchling-26 1o20001l30514o 1001112 [2]
hatchling-27 122o0o3l3l5040 0121101 [0]
hatchling-28 11200l1o3o5041 2111201 [5]
hatchling-29 12200o3l3l5o40 0021111 [0]
hatchling-30 112o0l4o3o5l40 1211210 [0]
hatchling-31 11210l213o5l41 1211212 [6]
hatchling-32 1o22012o325o4l 2011011 [2]
hatchling-33 1o2o013l3l5l4l 2221111 [0]
hatchling-34 1o2o0l4l3o504l 2111201 [0]
hatchling-35 1o2l005o31514o 2101121 [0]
hatchling-36 102l0l2l315o4o 0111221 [0]
hatchling-37 102l0l2l3o514o 0111221 [0]
worker-1 0l2l2l02111o320o5o412l3201524o4l52503l 1122122222131321301 [0,3,7]
worker-2 21111o120122311o101o3l3l0l0l404o5l5042 0120101211111112100 [1]
worker-3 11113o010o2o2l000o3o303l0l52423042404o 2202211121011021011 [9,0,1]
worker-4 12213l1o102022520o3l4l225o515241514o3l 0211100021101201211 [1,3]
worker-5 102o1o130l313l1011523o2l02524l434o5o41 0121121202010310022 [0]
worker-6 211l3o11121o201l032o2o3o0152324l0l524o 1120221102122311102 [13,4]
worker-7 202o2o0l102o3l001l2l223o5o0l41305o5232 1141031011222120321 [2,1]
worker-8 1l10330l1o332o02522o203o010l53315o515l 1201201121130000121 [6,7]
worker-9 0l1o3o1o0o3o300o500l423o0l004o3l0o4l31 1122002211021021211 [1,7,16]
worker-10 122l12120o32301l123o413l0l5030314o5l42 2100211101211102212 [2,0]
worker-11 101o211o113l22510l4o4o4o024052414l4l3o 2122012010202022112 [1,0]
worker-12 1o2l23111l2o320l5o3l4l4l035o403o53414o 3130130121111302303 [2,0,3]
worker-13 2l211o1o122o2o5l0o0o4l42510l5l3o0l4o3o 1122223122111113112 [4,1]
worker-14 122o2o0l0o202o0l5l2o4l3o0342304l5l514o 1231112111140021113 [1,0]
worker-15 122l2o0o03332l0o0l012o335o0o423o535l4o 2101001312112020010 [9,2]
worker-16 111l3l0o1o3l3l02502o4o30535l42325o523o 2113111202210121321 [14]
worker-17 0212211l1o3o31021o4l32400042523o5o4l42 2221122221200121212 [0]
worker-18 101l2l0l2032301o5o0l2o3l5o4o404l5l4l40 1111002111212211111 [1]
worker-19 122o22111o2o335l0o2o403002523l4l40504o 2120120102020311122 [9,3]
worker-20 1o2l2l000o2o3l0o515l32200l0l414301434o 3110121221211120003 [10,0]
worker-21 202010032l1o3o511o524l3o5l52314l0l5l3o 1000121121131121112 [1,0]
worker-22 02212o0o0l3l225l5l5o3o200o5o4o33025251 1212112112220220030 [9,11]
worker-23 22131112132o3o520o0o4o2l5l533o3o0l4230 2122031221211122120 [5,0]
worker-24 0l1o3l0o1l302011021o40205l5031414l4o51 0001100222211210111 [0,3]
worker-25 1o1l2l1020203o5o000o4130015o3o3101524l 2110112010220200121 [9,0]
worker-26 221o20131o2l2l5301003o33524o3o4l515o32 0301211021102111330 [8,2]
worker-27 121o22112o22320l5l3o223l5o524040535o42 3032223112011202112 [6,2,0]
worker-28 212l1210013l301l0o4l302o00514l415o5132 1100211111000212222 [0]
worker-29 1l2o3l100l21310100513o300o5o50304o4050 1210112112200202111 [5,7,3]
worker-30 1o2o2o030l2l3o5o0o5l42310002504l5o423l 3220112131132001201 [8,2]
worker-31 2o2o21131o2o2010521l2o2102024o3l5o505l 1220320111220031111 [10,5,1]
worker-32 222l2o0020222l520o0l322o52414l3o524o5l 2112001221211012001 [0,2]
worker-33 112l21122o1o320o5l3l3o415l4041424l4052 2130222311301111110 [10,2,0]
worker-34 0l2o3o1o1l1o22120o2l31325o4l524o0o4l3l 1213102211222120211 [3,5]
worker-35 2l1o101o0l1o205o5l523l335l523o410o4o31 1222120112101321020 [0,16]
worker-36 021l2l1l0l3231115o3130220o5140315o5o5o 0111102020212121202 [13,11]
worker-37 11222l10002l3l031o2l3l2l51525o3o524o4o 1020021012111322321 [2,0]
forager-1 2l23233l0121213o331o1o120l113l0o525l00412o3o52515250313o025l50403o51013o5l 2111121204321024110323131223212124112 [25,16,15]
forager-2 22223o1l0o1121101l11015l2o322o021031112o3041001l2l02314o5o5202424o0l0l3153 2111232012212313002223011132322221121 [13,0]
forager-3 1313113312201o2122022l4o1o3o2l5o510l0l3l3o4o1l0l0o424o435341515l434o525o4o 1321234123023222011131023131002230324 [15,24,0]
forager-4 100l1l110222011l2o500o0o3o1l2o1003312l3l424o514o3o2o2l424o0o3l3l434o5o4o33 0120220231212232111132220213021100321 [25,4,3,11]
forager-5 2o113l331o0l2o3l2o0l1o11323222525o021o4o2o4l53025o1o5l330o503l3l530o0o5o3o 0210211122223302122231022210311102231 [12,23]
forager-6 0l2o12320l1o1o202o505o4l03124l10025o023l3l225l4o324120300o4l02413o515o4o32 1130130100210200423222201202112223021 [18,1]
forager-7 2o1o332o02011030100o5l0l5l42305310434312234o0o0o2l4042404040503l425o014o5l 2203000303112011200102221223002133022 [7,1]
forager-8 02023o232l1o3o132o10124o4221320l000l32324o401l1o222o3o314o5o0o335l534o424l 1123132030221232223300120122132113132 [18,11,10]
forager-9 1l1o1o221o1l102l2o005l13214o411l500l413o413o504o4223304o0o520l423o4052504l 1232211222110101023213102023331030221 [18,4,8]
forager-10 2o202o3o121l23202l122l2o502l225o5o024o2l4231021l200o222l0o53524o4o0l4o5053 1153023221130212232220010101313321310 [3,2]
forager-11 2o212032021l3o222o12211l12324l1l0o22503o322o1l0o3l4o2l4241525253324350303l 2301312222212311120221121212223020021 [7,10]
forager-12 2011331o0301033l1o000o3l121l3o131o4l425o4o235o0o0o1l3o4l5l0o51525o53515o33 2102020110312131112220322121123210311 [5,31]
forager-13 0o121o111l122o123o5o1l1l422l4o1o021l5o2l32321l521l2o2240000l42423l51424233 2211220110221222223244122100024323342 [4,6]
forager-14 210o2121130o3l11300l500l203o3l0o503o00113o211l010o3l3131515o51414o4l5o5o30 3231121011010211122020113133322221220 [13,0,1]
forager-15 2o0o201l2l0o3l2l13512o411l3o315o0l1o1l332o2l5150513o4o2l0l5051323l52014o30 2211131111101332111021214121102110032 [15,2]
forager-16 13131022202l213320020o3l1o234001015o4o51422o125l52222o2o5o4l5o4o41005o3l3l 0232011011213002132102022212412230211 [12,24]
forager-17 12123o31101o1o1l135o51300022421l0l0l220l322o1l4l5o1o52300o435o42424l52414o 2200232210021301221233112201202331303 [16,11,25]
forager-18 002o3l2o20100o231l01123o2023225o020o203l4o3l12512l4l21304o0o42413002534251 0212131210203001323212020203102020030 [18,4,1]
forager-19 2o202l2313102l21120o205o2l313o0l114o334o2o4l0o001l222021405o524142434l515o 2111021203121231010301201221032010203 [25,10,20]
forager-20 1l23222l0l1o2o222011120l32323l01530o433o3l2o51525l5l4o33525l0342430o0l4232 2132232302223322131323222231322332141 [24,30]
forager-21 021l111l0l1o1l1l21011o3o2141430201325101404l034o035o3o330o0o0o324o520l4o4o 2221232133321112223101413333221231233 [22,9]
forager-22 1o0112212l2112221l1250022o4l221l1o43512o4l3o1l025o023l4o0053404o424o5o5l4l 3131112322022231201123133222022332122 [35,11,6]
forager-23 00132221031l2o21321o1o41101l42100o0o2l3l2l2l02423l4l5030530o4o5o41035o4o31 1022012221222121431211000104121101321 [35,10]
forager-24 030l1o102202103o1o000o4l5o3o2053014l4l0o3o32501l3o4o222o010o4131410l525o31 0120022021210210311231020201331112430 [8,23,2]
forager-25 1l2o332o1l022o1o3o131o1l5o3o410301411l2o434o0l4l3l423o2l4o0o03423o4l5l3050 2204112130321200212201211331021321200 [11,10,3]
forager-26 221o1313221o23202o1o501l0l2o30520o1l302o42200o1o300l5l3o430o524l505o5o415l 3200230222011212210221310114113202211 [30,2]
forager-27 11022o2l23202o3l220o2o5l41402o120o3o3l2o2o2l1l4l4l2o4o3o5o4o3o425l42525o30 2041003120220020311221111214321310321 [11,25]
forager-28 1o2o2o3o0023202l321l13202l222l531o132o133l4o010o3o1l2l31415o524l500o4l433l 4301012222022210103012341113032201201 [13]
forager-29 1o0310300o0322113o1o0o5o3331425l5l230o4o3243035l5o413223010l5243514o5l4l33 2021311033211202102231012220213010220 [20,0]
forager-30 22221o1l1l221l131l525o424l2o335o5o1l5o1l2l3o5o0o1l2o32425o4o5o3o310o02423o 2321221112121310223122212232213212132 [11,4,25,2]
forager-31 0l00222o12203l1o3l5l035l2131425l1l5o00324o4200523o1l5l300o50424o3l0l5o4253 1021211011010201222300220102132422330 [19,1]
forager-32 210232112111303o1l002l425223221l020o0l433o2l035o4o0l4o2051523l41404o5o3240 2222130212012021031031022000141232221 [10,1]
forager-33 2o1o121o2o0o2l3o1l1o232l223o4l5o135o2o33434o520l4l5l312o534o515o315l033o3l 2223121213012212122003211131032202001 [9,2]
forager-34 12103230111o2l11310o114o324l41021o5l200o4l321l5l1o3l4230534o3l41320l5o423l 3002211221222102210213112120021222332 [19,15]
forager-35 112o222l0l1220222o521o5o1o4l225o030o221o33305o035l4o2o300o5l5l52515l5l4o41 2212210432212120233121112320222312212 [30,0,22]
forager-36 2o13121l1o0o2233101l1l502133215o5o32523o2140510o200l3o425040433l51004l513l 1111211002100021300221332131200120211 [9,6,0]
forager-37 021l211o0o102o2222111o2o5l223o51521o3o5l3o431l4l424o31314l5o3o4l425241525o 1233204331232332211223112322132242231 [6,32,4]
queen-1 2l1320021o20325o0l1l4l3o02534o43425o3l 1022322111140030021 [4]
queen-2 0o1l310o2o2o3o5o5000332o035o403l02505l 2112132001021301121 [3]
queen-3 1o103212021o3l1o0o3l41300l5l30405o425o 2222001121011102221 []
queen-4 2l1o2l02202l2o5l5021222l5o515040425l5o 1212212100010211012 []
queen-5 2l103l0l2o12330112313o210l5o4l41024l31 1211200311311210011 []
queen-6 111o2l102o1l215o0o124231524l5o415l5o42 0210011022112122122 []
queen-7 0l221o10122l3o0l1o4l332o524l4o3o4o4l4o 1210211121003122212 []
queen-8 21113l101o2l220l0l0l3o405l0l3o43415232 1210112111301121222 []
queen-9 0l223l02101o321o5o323l4l0o0o5o4o0o5051 1212212000012101022 [0]
queen-10 2o202l0o1l1l2l0o533l334o035o333003504o 1213111000020202022 []
queen-11 0o202o102o133l011l123l315l4o4o404l5o32 1030201311131122121 [0]
queen-12 0l20210o1l203o5l1l4o213o500l40425o4o5l 1023113112021000121 [1]
queen-13 202o310l0l313l1l005l2l2l5l425o3l4o5l51 0201121101111021212 []
queen-14 021l33100o2o2l111o0l2l3o504l4l320l513l 0100231121130110131 []
queen-15 1l1o211l201l2l120o5l3o4l535l3l3l52404o 1331011131312111003 []
queen-16 1o203l001l2l31021o2142320o5l5l3o4o5l32 2010112322022112110 [7]
queen-17 12201o102o212l0o5l5041320l0l3o3l51424o 2021221210011121100 []
queen-18 111l3o112o2l300202334o3o015o434l4o5l5l 3121011321222211111 [6]
queen-19 0o2l1l1o2l3o3o130o0l3o40004l33400l4o4l 2113122011202100131 [3]
queen-20 1o1o1o1o012l2l501l4l2l3o525l4333515o4o 1222211011132100322 [0]
queen-21 011o3l02023o2l5l0o213l4o010o51310l4l3o 2110001121120020112 [0,3]
queen-22 002l1l10101l2o1l0l0l3o40025o4o324l4l33 0110122111302223110 []
queen-23 2l1l1o1211222l5o5o3040415l424130525o3o 1112121120021220211 []
queen-24 0l232o13201l2l1o021o20305o4l41405l5l31 1020111200031022112 []
queen-25 2l1211001o3l3l0o1l33433l0o424o33534032 1020311311012031021 [4]
queen-26 221l100o103o2o0l50414o4l5l0o3l4l514l32 0101212100211211110 []
queen-27 2o101o1l102l2l0o0l4o424l000140304l5041 1121111212011101122 []
queen-28 2l2l2l012l302l5l1o4o4222015l3o3o5l5l5l 1112101122011122111 []
queen-29 2o202l0o1o10225l0l2o203l5o5o3l414l5251 2011100112112111102 []
queen-30 2l102300022o205l501l313o5l5o5l31534252 1032030121221312322 [2]
queen-31 122l3l0l0o223l0o111o223l50003o305l424o 2111211102011011101 []
queen-32 1o2o12100l323o1o50223o3o0l024o3350514l 3223102101221031202 [0]
queen-33 2o1o320o2l222o0l0322422o51525l4o005343 2221032102100212200 [0]
queen-34 2o21201l0012230o5o133l3o015l4o3l50505o 2121200310132101222 [0]
queen-35 221o3l000o3l3l0l501o4o3l525l403040403l 0210211102112110021 []
queen-36 022o1o1o2o233l0o015l402l00005043414o4o 2222101431112200012 []
queen-37 21203l10023l2l0112124o2o5o51313l5o5032 0210001221010201222 []
queen-12-2 1l2o2l1l1010331l003o41305o5l4l4o0o5233 1011220020030110000 []
queen-16-2 221l321l112o30110o4l4o40520l3o400o524l 0101220121122000101 []
queen-18-2 1o2133021o3o321l1l0l2l3o00504243504342 2202202111141220203 []
queen-19-2 2o2o131210203l505l30204o0l03413o0l505o 1300121110011021112 [10]
queen-20-2 01222l0l2o2130520o0l2l3o5202304200413l 1211021021122102021 []
queen-21-2 0l1o1l0l0l1o220l0221302o5l40404o42503o 1211120110121011011 []
queen-25-2 212l1o0o1o222o50503l204o5l0o4l3l524l52 0100222201001211210 [2]
queen-30-2 0l1o3l0l121l3o1l1000304o50503l410l4o42 1211012100212111120 []
queen-32-2 2o223l1l1l223o0o002l2o3o0l4o5l315o515l 2011102301131113322 []
queen-34-2 2220201l01102o510l3o2l4050404l300l5o51 0121002112101011121 [6]
