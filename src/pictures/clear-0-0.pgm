P5 40 40 255
ONPOPLI@JN^ZTFHG@/-7HG>APUG<F[WJ98IQVC?NHC@?CLQLKLaXU@D@@8;GTNHMd]E(=YbR?EV\S@DT<HJF>BQX_cl^[HMCFBNY^YPM]UL4L_n]SGLIGAIZ=KHQHNUV`ky_Q5:2MUcYcYXKVTPBKVgeS=ANSSM[\^_\TGQVdcgSUIJ:JVhQ\NO9HO\Xcblc[;<>IRP\ggld^LGJUYVHOKF4DXhOVMK>FPUQYPSBG7KHQOELgfk]L;7BBB;6ATTEG]hSHDGEMJPITIM;A:IFPRNNW_\W?9;GKLEDFSO>=P]ZENFH=EFJJGA7@IOPWYMPXPD<3<FJAC=LCPBDBXY_JMBB9DCNCMKJ>INXR\[[NH3-1FONFQH]QU>BL`XaOT@?4B6IJhWSBPPWJOGLKG:59NKN@XLVDB-DNbN]_YF;>=6EH_LK3:>F@@>:CFNIEKOOJRLHCB3?I^KYV^J;408DPcYYFK@K?K@IRNYRVWVVPRH>B?<::JGTSWMF756=;HPYNTJQIVMDPNTVUPUPTF@9BKQLOYYNGMRUE>488CUejh[VQcdbKIBONPKT[ZD>8MU`]c^VPHGPLL3@4<@UceWOYkkXLMIN@?CS]UGDF_apfl]TUVPPMVATID8GYWE6GbvrYQPF@?=KV_VRSb[XN\ONNXJC=SNVME:9HN@7@^jhYMFA=BBIGHSTcdeQHJDFNcUE?SXPOLE6AEC57LUdE40;>@@JKCE@DM\QDEHMJPH7>DQ=HNVJNHB>?UV]94,4=HJTMG>CJZcVMGSNMLK=?>J>EPYWXXJG>SWa68;3;GQWYZSMJ`h[NF]UMBC@GELCCKO[[YFHLa`]>C><CPVWYg\YRhn\LGVROIILIHLQQHADScc\U[YV<DDC=DUY[^VXMemgRFOUSLJZWVGMHE99O^hVRTPIAGOZTSUUINIZLY^cRIBKKLQYQH<GGIFAKUbQDDQMSU]ONRbbLQK`T\TWSQFMMMGPORBNDRQRVW[PFEJFNLQMS_cZALHTFOPOQPILJMIONEBMJSX\PNMUMIEBJRPOWhd[BQDTPZRDHNWUOB>EH@?Q]ZRPR_ZaOQIM8CP`gjR>+:=WROEGTRTIMEKJD<AMUSMHCVRN8EL[8@Wdm_L>2B@^VS>CIQPCMMVI?FDSU]K><OP@8Lit>5JQ]OD6?JL_SYIOVRQAOUd_SRKOM]O=-58)1DYe@5;IMLDDGLNVPTPKLBKGR[hgZN@>BMM962>.BEUXJ7/>EXNF@ARUVMTN[O^^WMQXUJIEFFH6;<L>J?C>QG4FBZTU=4>DOBMESVfk`QLMGOKQF@?/@DTHMFHCQQ@GIe]Q?9BCPKVO]\g]WD??K]a^XNM6AENIKMPMP[NWP]KLKOIENMUQ]XXRXGA=NZ`RO<G6@9>:6=>KDE@BAH7?DUOTQPWXbUYQO=5<VbmWX?M?E;912>IMFF9;06+:?TPUIKTYUSclU91;MWkbcMG>@I;3-AKOLG23.>FOJHPQPPadXV^bE45>NReZeRP?@NDG=R^[OL:<6CPUPHLGIJU_ZXUQF@FHUVgW]QOKG_WYNUcaGDJIE<FSQSIGDAOZ]WOLLUTOMKWEI;ILJUTXML\V