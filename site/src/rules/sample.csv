Number,Title,Client,Kind,Status,Filed,Earlier,Deadlines
"US 14/775,302",Pill bottle with a weighing cap,Meridian Medical,First filing,expired,2015-05-26,,
AU 2016296958,Wave-powered desalination buoy,Halyard Marine,Provisional,expired,2016-01-25,,
JP 2016-534651,Pill bottle with a weighing cap,Meridian Medical,Priority claim,refused,2016-05-13,"US 14/775,302",
EP 16735723.3,Pill bottle with a weighing cap,Meridian Medical,Priority claim,abandoned,2016-05-19,"US 14/775,302",
PCT/AU2017/021898,Wave-powered desalination buoy,Halyard Marine,International,expired,2017-01-18,AU 2016296958,
DE 102017104207,Bruise-free apple conveyor,Orchard Robotics,First filing,granted,2017-03-13,,Renewal fee @ 2027-09-16
"US 15/606,261",One-handed suture passer,Meridian Medical,First filing,granted,2017-07-17,,Maintenance fee @ 2027-10-04
"US 16/221,665",Bruise-free apple conveyor,Orchard Robotics,Priority claim,granted,2018-02-19,DE 102017104207,Maintenance fee @ 2027-09-16
EP 18837778.2,Bruise-free apple conveyor,Orchard Robotics,Priority claim,granted,2018-02-23,DE 102017104207,Renewal fee @ 2027-09-30
CN 201880015200,Bruise-free apple conveyor,Orchard Robotics,Priority claim,expired,2018-02-23,DE 102017104207,
"US 16/604,230",Mooring line that reports its own strain,Halyard Marine,First filing,granted,2018-04-23,,Maintenance fee @ 2027-10-11
EP 18861322.1,Wave-powered desalination buoy,Halyard Marine,Regional phase,refused,2018-06-04,PCT/AU2017/021898,
"US 16/880,504",Wave-powered desalination buoy,Halyard Marine,National phase,abandoned,2018-06-08,PCT/AU2017/021898,
AU 2018334925,Wave-powered desalination buoy,Halyard Marine,National phase,expired,2018-06-15,PCT/AU2017/021898,
IN 201817016529,Wave-powered desalination buoy,Halyard Marine,National phase,abandoned,2018-06-19,PCT/AU2017/021898,
"CA 3,103,984",One-handed suture passer,Meridian Medical,Priority claim,granted,2018-06-28,"US 15/606,261",Renewal fee @ 2027-09-15
"US 62/810,909",Roof tile that radiates heat to the sky,Kiln & Coil,Provisional,expired,2018-08-20,,
"US 62/258,227",Inhaler that listens to each breath,Meridian Medical,Provisional,expired,2018-10-01,,
AU 2018367736,Frost fan that follows the cold air,Orchard Robotics,First filing,granted,2018-12-03,,Renewal fee @ 2027-09-15
DE 102019112139,Heat pump with magnetic refrigerant,Kiln & Coil,First filing,granted,2019-01-14,,Renewal fee @ 2027-12-08
"US 62/553,243",Inhaler that listens to each breath,Meridian Medical,Provisional,expired,2019-01-15,,
IN 201917045929,Vaccine carrier cooled by evaporation,Meridian Medical,First filing,granted,2019-02-11,,Renewal fee @ 2027-10-12
"US 16/578,783",One-handed suture passer,Meridian Medical,Continuation in part,granted,2019-02-13,"US 15/606,261",Maintenance fee @ 2027-08-03
"US 16/418,515",One-handed suture passer,Meridian Medical,Continuation,granted,2019-02-18,"US 15/606,261",Maintenance fee @ 2027-08-05
DE 102019118288,Heat pump with magnetic refrigerant,Kiln & Coil,First filing,abandoned,2019-03-15,,
JP 2019-565381,Mooring line that reports its own strain,Halyard Marine,Priority claim,granted,2019-03-29,"US 16/604,230",Renewal fee @ 2027-09-03
EP 19824920.8,Mooring line that reports its own strain,Halyard Marine,Priority claim,granted,2019-04-05,"US 16/604,230",Renewal fee @ 2027-08-25
AU 2019365495,Mooring line that reports its own strain,Halyard Marine,Priority claim,granted,2019-04-15,"US 16/604,230",Renewal fee @ 2027-03-07
"US 16/375,521",Soft gripper for ripe stone fruit,Orchard Robotics,First filing,granted,2019-06-03,,Maintenance fee @ 2027-11-08
"US 16/374,804",Roof tile that radiates heat to the sky,Kiln & Coil,Priority claim,granted,2019-07-25,"US 62/810,909",Maintenance fee @ 2027-09-24
PCT/US2019/026513,Roof tile that radiates heat to the sky,Kiln & Coil,International,expired,2019-08-02,"US 62/810,909",
PCT/US2019/037326,Inhaler that listens to each breath,Meridian Medical,International,expired,2019-09-20,"US 62/258,227; US 62/553,243",
"US 62/950,523",Barnacle-resistant hull film,Halyard Marine,Provisional,expired,2019-11-18,,
"US 16/249,155",Frost fan that follows the cold air,Orchard Robotics,Priority claim,refused,2019-11-22,AU 2018367736,
"CA 3,143,487",Frost fan that follows the cold air,Orchard Robotics,Priority claim,abandoned,2019-11-29,AU 2018367736,
PCT/DE2020/038030,Heat pump with magnetic refrigerant,Kiln & Coil,International,expired,2020-01-09,DE 102019112139; DE 102019118288,
"US 63/606,842",Dissolving stent of magnesium braid,Meridian Medical,Provisional,expired,2020-01-20,,
PCT/IN2020/045871,Vaccine carrier cooled by evaporation,Meridian Medical,International,expired,2020-01-31,IN 201917045929,
"US 63/986,673",Self-feathering tidal turbine blade,Halyard Marine,Provisional,expired,2020-03-09,,
AU 2020309354,Soft gripper for ripe stone fruit,Orchard Robotics,Priority claim,granted,2020-05-05,"US 16/375,521",Renewal fee @ 2027-08-06
EP 20712215.2,Soft gripper for ripe stone fruit,Orchard Robotics,Priority claim,pending,2020-05-08,"US 16/375,521",
GB 2016437.3,Brick fired with captured carbon,Kiln & Coil,First filing,granted,2020-05-18,,Renewal fee @ 2027-08-27
CN 202080088429,Soft gripper for ripe stone fruit,Orchard Robotics,Priority claim,refused,2020-05-21,"US 16/375,521",
"US 63/346,876",Laser weeder with crop recognition,Orchard Robotics,Provisional,expired,2020-07-06,,
"US 17/739,778",Soft gripper for ripe stone fruit,Orchard Robotics,Continuation in part,granted,2020-08-03,"US 16/375,521",Maintenance fee @ 2027-10-22
PCT/FR2020/030701,Vine-pruning arm,Orchard Robotics,International,expired,2020-08-28,FR 1910483,
GB 2019711.4,Microneedle patch with dose indicator,Meridian Medical,First filing,abandoned,2020-09-14,,
PCT/US2020/051008,Barnacle-resistant hull film,Halyard Marine,International,expired,2020-10-30,"US 62/950,523",
AU 2021302677,Roof tile that radiates heat to the sky,Kiln & Coil,National phase,granted,2021-01-01,PCT/US2019/026513,Renewal fee @ 2027-08-20
"US 63/364,109",Microneedle patch with dose indicator,Meridian Medical,Provisional,expired,2021-01-08,,
PCT/US2021/055480,Dissolving stent of magnesium braid,Meridian Medical,International,expired,2021-01-13,"US 63/606,842",
CN 202180091958,Roof tile that radiates heat to the sky,Kiln & Coil,National phase,refused,2021-01-15,PCT/US2019/026513,
EP 21846520.0,Roof tile that radiates heat to the sky,Kiln & Coil,Regional phase,abandoned,2021-01-29,PCT/US2019/026513,
IN 202117017020,Roof tile that radiates heat to the sky,Kiln & Coil,National phase,granted,2021-02-01,PCT/US2019/026513,Renewal fee @ 2027-08-24
EP217808988,Inhaler that listens to each breath,Meridian Medical,Regional phase,granted,2021-02-12,PCT/US2019/037326,Renewal fee @ 2027-09-03
"CA 3,194,257",Inhaler that listens to each breath,Meridian Medical,National phase,granted,2021-02-12,PCT/US2019/037326,Renewal fee @ 2027-10-08
JP 2021-535512,Inhaler that listens to each breath,Meridian Medical,National phase,granted,2021-02-22,PCT/US2019/037326,Renewal fee @ 2027-08-04
PCT/US2021/061197,Self-feathering tidal turbine blade,Halyard Marine,International,expired,2021-03-05,"US 63/986,673",
"US 17/231,344",Inhaler that listens to each breath,Meridian Medical,National phase,granted,2021-03-25,PCT/US2019/037326,Maintenance fee @ 2027-11-17
CN 202180073440,Inhaler that listens to each breath,Meridian Medical,National phase,granted,2021-03-26,PCT/US2019/037326,Renewal fee @ 2027-01-13
JP 2021-531345,Pollinating drone with static brush,Orchard Robotics,First filing,granted,2021-04-12,,Renewal fee @ 2027-12-03
PCT/GB2021/023346,Brick fired with captured carbon,Kiln & Coil,International,expired,2021-05-03,GB 2016437.3,
GB 2115249.4,Folding wing sail for cargo ships,Halyard Marine,First filing,granted,2021-05-10,,Renewal fee @ 2027-09-24
EP 21743704.5,Heat pump with magnetic refrigerant,Kiln & Coil,Regional phase,granted,2021-06-04,PCT/DE2020/038030,Renewal fee @ 2027-10-01
CN 202180086792,Heat pump with magnetic refrigerant,Kiln & Coil,National phase,pending,2021-06-15,PCT/DE2020/038030,Reply to examiner @ 2027-01-23
KR 2021-7011016,Heat pump with magnetic refrigerant,Kiln & Coil,National phase,granted,2021-06-15,PCT/DE2020/038030,Renewal fee @ 2027-12-22
"US 17/773,343",Vaccine carrier cooled by evaporation,Meridian Medical,National phase,granted,2021-06-23,PCT/IN2020/045871,Maintenance fee @ 2027-07-19
PCT/US2021/033796,Laser weeder with crop recognition,Orchard Robotics,International,expired,2021-06-24,"US 63/346,876",
"US 17/123,500",Heat pump with magnetic refrigerant,Kiln & Coil,National phase,granted,2021-07-06,PCT/DE2020/038030,Maintenance fee @ 2027-08-16
EP 21797402.7,Vaccine carrier cooled by evaporation,Meridian Medical,Regional phase,granted,2021-07-20,PCT/IN2020/045871,Renewal fee @ 2027-11-26
AU 2021387832,Vaccine carrier cooled by evaporation,Meridian Medical,National phase,granted,2021-07-23,PCT/IN2020/045871,
"US 17/143,812",Frost fan that follows the cold air,Orchard Robotics,Continuation,granted,2021-08-20,"US 16/249,155",Maintenance fee @ 2027-06-17
DE 102021107623,Bubble curtain for quiet pile driving,Halyard Marine,First filing,granted,2021-08-30,,Renewal fee @ 2027-08-10
PCT/GB2021/049998,Microneedle patch with dose indicator,Meridian Medical,International,expired,2021-09-08,"GB 2019711.4; US 63/364,109",
KR 2021-7018459,Window glass that tints in the sun,Kiln & Coil,First filing,granted,2021-09-27,,Renewal fee @ 2027-10-25
JP 2021-518858,Contact lens that measures eye pressure,Meridian Medical,First filing,granted,2021-11-08,,Renewal fee @ 2027-11-26
EP 22857623.1,Sand battery with helical heat exchanger,Kiln & Coil,Priority claim,pending,2022-01-14,FI 20215947,Reply to examiner @ 2027-03-24
"US 18/631,868",Sand battery with helical heat exchanger,Kiln & Coil,Priority claim,granted,2022-01-18,FI 20215947,Maintenance fee @ 2027-11-25
"CA 3,116,383",Sand battery with helical heat exchanger,Kiln & Coil,Priority claim,pending,2022-01-28,FI 20215947,Reply to examiner @ 2027-06-23
DE 102022129220,Sand battery with helical heat exchanger,Kiln & Coil,Priority claim,granted,2022-02-01,FI 20215947,Renewal fee @ 2027-09-09
"US 18/837,341",Vine-pruning arm,Orchard Robotics,National phase,granted,2022-02-10,PCT/FR2020/030701,Maintenance fee @ 2027-11-22
EP 22782047.4,Vine-pruning arm,Orchard Robotics,Regional phase,granted,2022-02-18,PCT/FR2020/030701,Renewal fee @ 2027-09-23
EP 22741925.6,Retractable hydrofoil for ferries,Halyard Marine,First filing,granted,2022-03-07,,Renewal fee @ 2027-11-26
AU 2022234745,Vine-pruning arm,Orchard Robotics,National phase,pending,2022-03-11,PCT/FR2020/030701,Reply to examiner @ 2027-05-03
CN 202280022918,Pollinating drone with static brush,Orchard Robotics,Priority claim,pending,2022-03-18,JP 2021-531345,Reply to examiner @ 2027-02-28
KR 2022-7036720,Pollinating drone with static brush,Orchard Robotics,Priority claim,pending,2022-03-18,JP 2021-531345,Reply to examiner @ 2027-04-23
"US 18/677,924",Pollinating drone with static brush,Orchard Robotics,Priority claim,granted,2022-03-25,JP 2021-531345,Maintenance fee @ 2027-08-27
"US 18/696,112",Soft gripper for ripe stone fruit,Orchard Robotics,Continuation,pending,2022-04-08,"US 17/739,778",Issue fee @ 2027-05-08
KR 2022-7037812,Barnacle-resistant hull film,Halyard Marine,National phase,granted,2022-04-08,PCT/US2020/051008,Renewal fee @ 2027-08-19
CN 202280054970,Barnacle-resistant hull film,Halyard Marine,National phase,pending,2022-04-22,PCT/US2020/051008,Reply to examiner @ 2027-06-15
PCT/GB2022/011861,Folding wing sail for cargo ships,Halyard Marine,International,expired,2022-04-25,GB 2115249.4,
"US 18/462,416",Barnacle-resistant hull film,Halyard Marine,National phase,granted,2022-05-02,PCT/US2020/051008,Maintenance fee @ 2027-12-30
EP 22868030.2,Barnacle-resistant hull film,Halyard Marine,Regional phase,pending,2022-05-02,PCT/US2020/051008,Renewal fee @ 2027-08-27
JP 2022-562277,Barnacle-resistant hull film,Halyard Marine,National phase,granted,2022-05-06,PCT/US2020/051008,Renewal fee @ 2027-02-03
CN 202280095354,Dissolving stent of magnesium braid,Meridian Medical,National phase,pending,2022-06-10,PCT/US2021/055480,Reply to examiner @ 2027-07-08
GB 2210171.3,Wound dressing that changes color,Meridian Medical,First filing,granted,2022-06-13,,Renewal fee @ 2027-10-25
EP 22783261.3,Dissolving stent of magnesium braid,Meridian Medical,Regional phase,pending,2022-06-17,PCT/US2021/055480,Reply to examiner @ 2027-06-02
"US 18/385,548",Dissolving stent of magnesium braid,Meridian Medical,National phase,granted,2022-07-11,PCT/US2021/055480,Maintenance fee @ 2027-11-29
JP 2022-577482,Dissolving stent of magnesium braid,Meridian Medical,National phase,abandoned,2022-07-15,PCT/US2021/055480,
EP 22803850.7,Self-feathering tidal turbine blade,Halyard Marine,Regional phase,pending,2022-07-19,PCT/US2021/061197,Reply to examiner @ 2027-02-24
"US 18/651,929",Self-feathering tidal turbine blade,Halyard Marine,National phase,granted,2022-07-22,PCT/US2021/061197,Maintenance fee @ 2027-01-27
AU 2022222844,Self-feathering tidal turbine blade,Halyard Marine,National phase,abandoned,2022-07-29,PCT/US2021/061197,
PCT/DE2022/068259,Bubble curtain for quiet pile driving,Halyard Marine,International,expired,2022-08-04,DE 102021107623,
KR 2022-7023120,Self-feathering tidal turbine blade,Halyard Marine,National phase,pending,2022-08-05,PCT/US2021/061197,
CN202280096828,Self-feathering tidal turbine blade,Halyard Marine,National phase,pending,2022-08-23,PCT/US2021/061197,
"US 18/345,660",Window glass that tints in the sun,Kiln & Coil,Priority claim,pending,2022-08-26,KR 2021-7018459,Reply to office action @ 2027-09-01
JP 2022-502538,Window glass that tints in the sun,Kiln & Coil,Priority claim,granted,2022-08-30,KR 2021-7018459,Renewal fee @ 2027-09-03
EP 22746605.8,Window glass that tints in the sun,Kiln & Coil,Priority claim,pending,2022-09-07,KR 2021-7018459,Reply to examiner @ 2027-07-28
CN 202280064368,Window glass that tints in the sun,Kiln & Coil,Priority claim,granted,2022-09-23,KR 2021-7018459,Renewal fee @ 2027-10-15
JP 2022-550385,Brick fired with captured carbon,Kiln & Coil,National phase,pending,2022-10-03,PCT/GB2021/023346,Reply to examiner @ 2027-07-23
"US 18/661,877",Inhaler that listens to each breath,Meridian Medical,Continuation,granted,2022-10-14,"US 17/231,344",Maintenance fee @ 2027-09-02
"US 63/640,175",Soil probe powered by microbes,Orchard Robotics,Provisional,expired,2022-10-17,,
PCT/JP2022/060115,Contact lens that measures eye pressure,Meridian Medical,International,expired,2022-10-19,JP 2021-518858,
"US 18/529,174",Brick fired with captured carbon,Kiln & Coil,National phase,granted,2022-10-19,PCT/GB2021/023346,Maintenance fee @ 2027-07-29
IN 202217023422,Brick fired with captured carbon,Kiln & Coil,National phase,granted,2022-10-28,PCT/GB2021/023346,Renewal fee @ 2027-08-20
CN 202280026729,Brick fired with captured carbon,Kiln & Coil,National phase,granted,2022-11-02,PCT/GB2021/023346,Renewal fee @ 2027-08-20
EP 22795110.4,Brick fired with captured carbon,Kiln & Coil,Regional phase,pending,2022-11-08,PCT/GB2021/023346,Reply to examiner @ 2027-05-28
AU 2022357310,Laser weeder with crop recognition,Orchard Robotics,National phase,granted,2022-11-21,PCT/US2021/033796,Renewal fee @ 2027-10-13
JP 2022-573952,Inhaler that listens to each breath,Meridian Medical,Divisional,pending,2022-12-09,JP 2021-535512,Reply to examiner @ 2027-05-04
"CA 3,130,679",Laser weeder with crop recognition,Orchard Robotics,National phase,granted,2022-12-09,PCT/US2021/033796,Renewal fee @ 2027-02-06
IN 202217050383,Laser weeder with crop recognition,Orchard Robotics,National phase,pending,2022-12-16,PCT/US2021/033796,Reply to examiner @ 2027-04-30; File translation
EP 22867857.0,Laser weeder with crop recognition,Orchard Robotics,Regional phase,pending,2022-12-22,PCT/US2021/033796,Reply to examiner @ 2027-08-25
US18787967,Laser weeder with crop recognition,Orchard Robotics,National phase,granted,2022-12-30,PCT/US2021/033796,Maintenance fee @ 2027-10-22
CN 202380019634,Retractable hydrofoil for ferries,Halyard Marine,Priority claim,pending,2023-02-06,EP 22741925.6,Reply to examiner @ 2027-08-25
GB 2316510.8,Induction kiln for small potteries,Kiln & Coil,First filing,granted,2023-02-06,,Renewal fee @ 2027-09-01
JP 2023-538802,Retractable hydrofoil for ferries,Halyard Marine,Priority claim,pending,2023-02-14,EP 22741925.6,File amended claims @ 2027-07-22; File translation
"US 18/712,419",Retractable hydrofoil for ferries,Halyard Marine,Priority claim,pending,2023-02-17,EP 22741925.6,Reply to office action @ 2027-08-27
EP 23850620.2,Microneedle patch with dose indicator,Meridian Medical,Regional phase,pending,2023-02-21,PCT/GB2021/049998,Reply to examiner @ 2027-01-20
"CA 3,200,363",Microneedle patch with dose indicator,Meridian Medical,National phase,pending,2023-02-21,PCT/GB2021/049998,Reply to examiner @ 2027-06-28
IN 202317050361,Microneedle patch with dose indicator,Meridian Medical,National phase,pending,2023-02-24,PCT/GB2021/049998,File amended claims @ 2027-04-16
"US 18/564,230",Microneedle patch with dose indicator,Meridian Medical,National phase,granted,2023-03-02,PCT/GB2021/049998,Maintenance fee @ 2027-12-14
EP 23896239.9,Vaccine carrier cooled by evaporation,Meridian Medical,Divisional,pending,2023-05-10,EP 21797402.7,Renewal fee @ 2027-07-28
CN 202380068925,Heat pump with magnetic refrigerant,Kiln & Coil,Divisional,pending,2023-05-12,CN 202180086792,Reply to examiner @ 2027-07-02
PCT/GB2023/053692,Wound dressing that changes color,Meridian Medical,International,expired,2023-05-31,GB 2210171.3,
PCT/US2023/069467,Soil probe powered by microbes,Orchard Robotics,International,expired,2023-10-03,"US 63/640,175",
KR 2023-7032642,Folding wing sail for cargo ships,Halyard Marine,National phase,pending,2023-10-20,PCT/GB2022/011861,Reply to examiner @ 2027-06-16
CN 202380075227,Folding wing sail for cargo ships,Halyard Marine,National phase,pending,2023-10-26,PCT/GB2022/011861,Reply to examiner @ 2027-04-21
"US 18/805,550",Folding wing sail for cargo ships,Halyard Marine,National phase,pending,2023-10-30,PCT/GB2022/011861,Reply to office action @ 2027-02-10
EP 23715700.7,Self-feathering tidal turbine blade,Halyard Marine,Divisional,pending,2023-11-02,EP 22803850.7,Reply to examiner @ 2027-07-23
EP 23815191.8,Folding wing sail for cargo ships,Halyard Marine,Regional phase,granted,2023-11-03,PCT/GB2022/011861,Renewal fee @ 2027-10-22
GB 2418434.9,Bubble curtain for quiet pile driving,Halyard Marine,National phase,pending,2024-01-08,PCT/DE2022/068259,File amended claims @ 2027-04-29
EP 24849395.5,Bubble curtain for quiet pile driving,Halyard Marine,Regional phase,pending,2024-01-12,PCT/DE2022/068259,Reply to examiner @ 2026-12-30
"US 19/767,289",Induction kiln for small potteries,Kiln & Coil,Priority claim,pending,2024-01-12,GB 2316510.8,Reply to office action @ 2027-08-12
CN 202480065894,Bubble curtain for quiet pile driving,Halyard Marine,National phase,pending,2024-01-15,PCT/DE2022/068259,File amended claims @ 2027-04-23
EP 24899035.3,Induction kiln for small potteries,Kiln & Coil,Priority claim,pending,2024-01-17,GB 2316510.8,Reply to examiner @ 2027-03-13
"US 19/743,801",Bubble curtain for quiet pile driving,Halyard Marine,National phase,granted,2024-02-01,PCT/DE2022/068259,Maintenance fee @ 2027-07-21
EP 24799084.1,Contact lens that measures eye pressure,Meridian Medical,Regional phase,pending,2024-03-15,PCT/JP2022/060115,Reply to examiner @ 2027-04-06
"US 19/876,220",Self-feathering tidal turbine blade,Halyard Marine,Continuation,pending,2024-04-11,"US 18/651,929",Reply to office action @ 2027-06-16
"US 19/875,946",Contact lens that measures eye pressure,Meridian Medical,National phase,pending,2024-04-12,PCT/JP2022/060115,Issue fee @ 2027-07-12
CN 202480014767,Contact lens that measures eye pressure,Meridian Medical,National phase,pending,2024-04-26,PCT/JP2022/060115,Reply to examiner @ 2027-08-12
KR 2024-7027336,Contact lens that measures eye pressure,Meridian Medical,National phase,granted,2024-05-03,PCT/JP2022/060115,Renewal fee @ 2027-10-01
"US 19/227,964",Laser weeder with crop recognition,Orchard Robotics,Divisional,pending,2024-06-27,"US 18/787,967; US 63/346,876",Reply to office action @ 2027-06-15
"US 19/769,478",Inhaler that listens to each breath,Meridian Medical,Continuation,pending,2024-07-12,"US 18/661,877",Issue fee @ 2027-04-01
"US 63/285,517",Kelp-seeding drone boat,Halyard Marine,Provisional,expired,2024-08-19,,
EP 24724745.2,Wound dressing that changes color,Meridian Medical,Regional phase,pending,2024-10-29,PCT/GB2023/053692,Reply to examiner @ 2027-08-03
"US 63/621,440",Pocket ultrasound probe,Meridian Medical,Provisional,expired,2024-11-04,,
"US 19/946,491",Wound dressing that changes color,Meridian Medical,National phase,pending,2024-11-15,PCT/GB2023/053692,Reply to office action @ 2027-01-05
AU 2024286877,Wound dressing that changes color,Meridian Medical,National phase,pending,2024-11-15,PCT/GB2023/053692,File amended claims @ 2027-04-16
"CA 3,187,414",Wound dressing that changes color,Meridian Medical,National phase,pending,2024-12-05,PCT/GB2023/053692,
EP 25739524.0,Soil probe powered by microbes,Orchard Robotics,Regional phase,pending,2025-02-24,PCT/US2023/069467,Reply to examiner @ 2027-08-13
JP 2025-577840,Soil probe powered by microbes,Orchard Robotics,National phase,pending,2025-02-25,PCT/US2023/069467,Reply to examiner @ 2027-01-30
"US 19/283,385",Soil probe powered by microbes,Orchard Robotics,National phase,pending,2025-03-10,PCT/US2023/069467,Issue fee @ 2027-09-01
IN 202517049113,Soil probe powered by microbes,Orchard Robotics,National phase,pending,2025-03-11,PCT/US2023/069467,Reply to examiner @ 2027-05-21
PCT/US2025/033564,Kelp-seeding drone boat,Halyard Marine,International,pending,2025-08-01,"US 63/285,517",Enter national phase @ 2027-02-19
"US 19/832,823",Pocket ultrasound probe,Meridian Medical,Priority claim,pending,2025-10-21,"US 63/621,440",Reply to office action @ 2027-04-20
PCT/US2025/029233,Pocket ultrasound probe,Meridian Medical,International,pending,2025-10-30,"US 63/621,440",Enter national phase @ 2027-05-04
GB 2612365.3,Ice-shedding deck coating,Halyard Marine,First filing,pending,2026-03-16,,Priority year ends @ 2027-03-16
"US 63/905,565",Self-leveling platform for hillsides,Orchard Robotics,Provisional,pending,2026-06-22,,
CN 202280096828,Self-feathering tidal turbine blade,Halyard Marine,National phase,granted,2022-08-23,PCT/US2021/061197,Renewal fee @ 2027-09-20
EP 21780898.8,Inhaler that listens to each breath,Meridian Medical,Regional phase,granted,2021-02-12,PCT/US2019/037326,Renewal fee @ 2027-09-03
"US 18/787,967",Laser weeder with crop recognition,Orchard Robotics,National phase,granted,2022-12-30,PCT/US2021/033796,Maintenance fee @ 2027-10-22
