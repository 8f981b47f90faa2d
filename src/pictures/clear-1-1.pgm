P5 40 40 255
MBC@GELCCKO[[YFHLa`]ZX]WJJF[UP>AHB9>M^OTOIILIHLQQHADScc\U[YVTXRVGYI[NTCKPMILSPCNSLJZWVGMHE99O^hVRTPI>FEKKNPY]YHLOQWX\KIOKLQYQH<GGIFAKUbQDDQM>/88MJRLKN?@HU]XaV\cMMGPORBNDRQRVW[PFEJFC/C:K6KPXB51K[hd^]boJMIONEBMJSX\PNMUMIEBK9J@PBIRKI./:P][ZcmvOB>EH@?Q]ZRPR_ZaOQIMSLL?F@LSQO?><BOVZ][[MEKJD<AMUSMHCVRN8EL[QL<AEMCAEYVNF<GHXRUPMMVI?FDSU]K><OP@8LiteUEJISMJOT]YYBABSRQEOUd_SRKOM]O=-58)1DYe^SBPWbRVRZ^eiW\YaTSVR[hgZN@>BMM962>.BEUXYZN[eeb[UOUfl\WS][[ZWMQXUJIEFFH6;<L>J?C>>DC`dbUSLOZol`[YTMNW`QLMGOKQF@?/@DTHMFHC@JVk`RHMTNNRPQFLHS[\WD??K]a^XNM6AENIKMPMIBKZOF9OUVJMKYPXJQOXXGA=NZ`RO<G6@9>:6=>KVZZPD23AQQGFGTJNP[^XO=5<VbmWX?M?E;912>IMLAEKO>@@LLKZU\RMOHSJU91;MWkbcMG>@I;3-AKOLHSXWEAFNWU^ILDERKeOE45>NReZeRP?@NDG=R^[P?HYe]KN]jYQ@RRQMJZVF@FHUVgW]QOKG_WYNUcagXUVUYEMUgY@:MSRRV[[LUTOMKWEI;ILJUTXML\V_SRSYbOIJN?*0>FMV]SYbeXZZZ\LJCJYZ_VEJDVR^XVQQSQKE@89?FDId]]MOQQSUR[OOKPYY][HA7@BHGH@NHL>;>8D<DAOef^ONCPX`TTKP[[fWb\UQ@BEUOI<K>A56<EYX\U[\_\SRI[`ZIGMUXPYL]TSF<>DMLNITNK;./COQVQZLYS[bejo[L>NVVGKITEJIMIKV]^_URIB4(:Rf`VI?ES[ahff^WMRMD<@PPJICLCGHTX]QUJF96BX\TE9;CPOI\\[V^QR@MHGPLY][^EGFTXQB<=BILU`VD92CCTL>HT\XSG<)BNY\\e]OM:=9?FCF=GKQPWbZP==CGIK;AW``YOC5FQ_^Y[PIFCFA?F=EB]XZR`]RODEDJU_IE_a\STG34KccXLKKPMKCFA>BKXQEBUf^]NNCOVaZNZOUWZH<2DUVF:La_TEFNTSJTPG=I_eYZNRL\_\l`VMERPH;;KWSMFYicF:E^`XHPB62HbfZSNNO^cXiVRCHJE:@DT_c]JUc\G6N\aOIKG>LQ]NXX^Y\\UDeZXIHCCB=<J^imdhaZONW\RFHQSDNMSB?>R\cZQKYLbLN:@ABAHRam`UP]a[ZTTPVXUNQF;+6<QYhUHBTPSJQMJK>FCOYf`NIX\ZRPLKXi[RJH;.-4CTbVMJWOHNKQDOL__Y\\U:=NPEOWaOUa_[RMNAGFIEOQQFW_LQOQADJcfb[[ZVX\ZFQV^EI\gfYMRHRRUKIW_SecV]SR>LRnkZHNUYX]eYb`bTN\^aVRYU[SJ:A^faXS[c^R>DD_h^BAK_eie\Y\PRO[KNOSKCKFJIYaha