P5 40 40 255
68;3;GQWYZSMJ`h[NF]UMBC@GELCCKO[[YFHLa`]>C><CPVWYg\YRhn\LGVROIILIHLQQHADScc\U[YV<DDC=DUY[^VXMemgRFOUSLJZWVGMHE99O^hVRTPIAGOZTSUUINIZLY^cRIBKKLQYQH<GGIFAKUbQDDQMSU]ONRbbLQK`T\TWSQFMMMGPORBNDRQRVW[PFEJFNLQMS_cZALHTFOPOQPILJMIONEBMJSX\PNMUMIEBJRPOWhd[BQDTPZRDHNWUOB>EH@?Q]ZRPR_ZaOQIM8CP`gjR>+:=WROEGTRTIMEKJD<AMUSMHCVRN8EL[8@Wdm_L>2B@^VS>CIQPCMMVI?FDSU]K><OP@8Lit>5JQ]OD6?JL_SYIOVRQAOUd_SRKOM]O=-58)1DYe@5;IMLDDGLNVPTPKLBKGR[hgZN@>BMM962>.BEUXJ7/>EXNF@ARUVMTN[O^^WMQXUJIEFFH6;<L>J?C>QG4FBZTU=4>DOBMESVfk`QLMGOKQF@?/@DTHMFHCQQ@GIe]Q?9BCPKVO]\g]WD??K]a^XNM6AENIKMPMP[NWP]KLKOIENMUQ]XXRXGA=NZ`RO<G6@9>:6=>KDE@BAH7?DUOTQPWXbUYQO=5<VbmWX?M?E;912>IMFF9;06+:?TPUIKTYUSclU91;MWkbcMG>@I;3-AKOLG23.>FOJHPQPPadXV^bE45>NReZeRP?@NDG=R^[OL:<6CPUPHLGIJU_ZXUQF@FHUVgW]QOKG_WYNUcaGDJIE<FSQSIGDAOZ]WOLLUTOMKWEI;ILJUTXML\VNP]SJ@BOHRIL?8@LSUX`beXZZZ\LJCJYZ_VEJDVRR[b\OECWSaQTA@@NDJIWOQQSUR[OOKPYY][HA7@BY^_WMLShbbWYNBBHDJTXNCPX`TTKP[[fWb\UQ@BEJMU^ZQP`Z[XVF5:EJNXYRI[`ZIGMUXPYL]TSF<>D>K^ngQDKIJQJ=)DSc`cbbejo[L>NVVGKITEJIMIK6FZxw^I>?@JL>4;QYYQZahff^WMRMD<@PPJICLCG2>LeiZPAACFVDPCSJK:AI\\[V^QR@MHGPLY][^EG4?J_c^`ZZUV^QU?B4<9A>HT\XSG<)BNY\\e]OM:=<HSTOL^_f[ULGKHJEA>8;AW``YOC5FQ_^Y[PIFCFHNV[OEJRdZZEMLMMJHKEIE_a\STG34KccXLKKPMKIEMQKFFHRHM=JIP[_^^TZNZOUWZH<2DUVF:La_TEF85MMTBB>GYSVPRZ`ilil`VMERPH;;KWSMFYicF:FKORLVMN8JRSNCSXiougiVRCHJE:@DT_c]JUc\G6KRVYIWOL7O[eWLQNYZ[]eZXIHCCB=<J^imdhaZONWY]ZSWUVIbbiYIGHWVTKYLbLN:@ABAHRam`UP]a[A=AIKQMGART^ZL@AUSEGTPSJQMJK>FCOYf`NIX\ZB7@EVTWLNPPLTD:4JHKNWOHNKQDOL__Y\\U:=NPE;6IOSSXTPFMLQ=67POGSW_LQOQADJcfb[[ZVX\ZFQENVTSZ]XGTUUAAHTQSfecV]SR>LRnkZHNUYX]eYPNII?<AMHFLXLBI]e\UYXS[c^R>DD_h^BAK_eie\