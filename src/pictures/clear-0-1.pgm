P5 40 40 255
HG>APUG<F[WJ98IQVC?NaaQHQNW[eWNLR@<8<DHWTNHMd]E(=YbR?EV\S@DT[XMNQMROYOWLVMVDGN]`^YPM]UL4L_n]SGLIGAIZ\[JPEFEJMGKKRU[TPSV_cYXKVTPBKVgeS=ANSSM[P_ZgZVNEA;LV^fbfSWPY\NO9HO\Xcblc[;<>IRP\K\^e^VRLIAGTUZUeUTDPVMK>FPUQYPSBG7KHQOELE\cb_VZRKFI[QVGTQVJFHDGEMJPITIM;A:IFPRNNLUYUVIQMH;AOQNFNX\RIENFH=EFJJGA7@IOPWYMPQXHFKQWSH>?KMOKQOZW[JMBB9DCNCMKJ>INXR\[[KKFKRY^UF;ELLGSa_ibgOT@?4B6IJhWSBPPWJOGL@ICEHTYRLGGA>HYg]ekk_YF;>=6EH_LK3:>F@@>:4>FDC@JDDE@?4=MZ[X_^V^J;408DPcYYFK@K?K@I?BEHMIMBKGA51:HKPRb^SWMF756=;HPYNTJQIVMDBDTTSHIJQKMC:4@GTIXSGMRUE>488CUejh[VQcdb[SZWVTMMH>OKK>GU\TaPPHGPLL3@4<@UceWOYkkXQS_XJ=>MMGWYO;DZcPWGUVPPMVATID8GYWE6GbvrdaXO>CEMHK[aQ:;PUJTVNXJC=SNVME:9HN@7@^jh[_ZO=?AFGT_aH;?TUT]aNcUE?SXPOLE6AEC57LUd^^J;1FFIIZ`YFDIXMM[hJPH7>DQ=HNVJNHB>?UV]SLJ9?@INJYON;BMZZ_baMLK=?>J>EPYWXXJG>SWa\PL@=FJYPSFCGBFJS\T_MBC@GELCCKO[[YFHLa`]ZX]WJJF[UP>AHB9>M^OTOIILIHLQQHADScc\U[YVTXRVGYI[NTCKPMILSPCNSLJZWVGMHE99O^hVRTPI>FEKKNPY]YHLOQWX\KIOKLQYQH<GGIFAKUbQDDQM>/88MJRLKN?@HU]XaV\cMMGPORBNDRQRVW[PFEJFC/C:K6KPXB51K[hd^]boJMIONEBMJSX\PNMUMIEBK9J@PBIRKI./:P][ZcmvOB>EH@?Q]ZRPR_ZaOQIMSLL?F@LSQO?><BOVZ][[MEKJD<AMUSMHCVRN8EL[QL<AEMCAEYVNF<GHXRUPMMVI?FDSU]K><OP@8LiteUEJISMJOT]YYBABSRQEOUd_SRKOM]O=-58)1DYe^SBPWbRVRZ^eiW\YaTSVR[hgZN@>BMM962>.BEUXYZN[eeb[UOUfl\WS][[ZWMQXUJIEFFH6;<L>J?C>>DC`dbUSLOZol`[YTMNW`QLMGOKQF@?/@DTHMFHC@JVk`RHMTNNRPQFLHS[\WD??K]a^XNM6AENIKMPMIBKZOF9OUVJMKYPXJQOXXGA=NZ`RO<G6@9>:6=>KVZZPD23AQQGFGTJNP[^XO=5<VbmWX?M?E;912>IMLAEKO>@@LLKZU\RMOHSJU91;MWkbcMG>@I;3-AKOLHSXWEAFNWU^ILDERKeOE45>NReZeRP?@NDG=R^[P?HYe]KN]jYQ@RRQMJZVF@FHUVgW]QOKG_WYNUcagXUVUYEMUgY@:MSRRV[[LUTOMKWEI;ILJUTXML\V_SRSYbOIJN?*0>FMV]SY