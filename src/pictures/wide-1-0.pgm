P5 40 40 255
U\TP@>2LV_X\ff]]X\TYacn`b[cVGIYbULILFAFOM][NCMKXTQOOTG;>HX[[^^bU[T^SNPQWILJKCGPQXbbWSX^`OHHSUL?8>GS`jj^KODIEJMJQHQS[Wcr_]VYPT^aYG7<GE>5?GEPZmcXBNHJ?EIAJDLNPT]hc[RWQVV]V?:BVRQQOF<FP]Z[OSQICCLMWY[Z`bbb]^WYRMTWXCFFRJOMUGBHISKXPRXSTSbZUSWT[_bTSYa]UOUVVGQIFHQWNGFVFOCWQMSSjlygYVZ\\b_[JXYTRKINMJGG@DOQJ?9H@XDPABCNcc`IFEPLQYaXFZ\YUKCFLKLG>DMZKA:JFO=F>JJO[ZSBHOXRTY_UASHU`[MGNDLPUMNWQ@;DKOCK9GBHFJABKXaUXP^UNXGZ`b_T^NUQ^YY]`PMU_YJXGULMKOPRR`_XUUXZWR<NadZHJ>FP]\RWYQQWfb[\JGAIEIN[U\[WMBO^fIAPVN@BIHGU\[PV^`XS\\\SQLOX[XRPNUTJILXZYNQMULHDF<AGTE=9AVXWQMOFOPY`TOMNRQ_XQDPOVRVUOLHOJ?DGYME4APYUTSNLXgc`OVPBJLWNKQOIHkdUKYYUKFSO[XNC:KVZYKNIRbaeFKRQPFSWSRLJReRLBQHOAGQZ`mZTBNSO\TUBK^^_L[]VUFHJT_PINVD;<KHKGROUO^RN?OYWRNPCITU[V_VMPDFG\]PDWH@BRPE@@B>IQ[VEEFTSY]TJKSNNXfYHLE@8WaSEU>IPc\TABDLHKGWKRH\`YRKUMQKPU[SCBDFBNSJJXUa^e`_PA=NU^MRMOINX\X\^^WZTPJJFABDELYPVOS_\^bncHBNSOFKWVZXWTO]ccUXTLFCFAHOI@DGQO]fWZV^LCHWZM>;ELPQU^fqifR]SPE<F=G@76DPSFQa[XTQ<@OZXIPKNLMNSX\ZYUQSWRROYLI;2.<RNKNeNTAF6K^cbNSONG>EV_ZTPX\d_PBCIGIE?3;JPHGUCI?OFORLZQaRYSVORPENUkkjfSL@FDR]S:4ETXCJ@ONiZTOKXRSQT\[\[UCLSd\[RE>2<?VgcSKO[`FADBPm[NGJQNV[Y_`heXCFV^]SRCKDNFLWUYRPWYP\_PO]TLQWVKQ^\[TclmM=EP\TOEMVVH:FI[TPNH[\_LEHBPSYWO`Z^MMXgu^NIN[_\Y]eUB5EGRMCK<jd^I>:8DHVUOKCPBEDSd[QJKPUTUVZQLHUKFGIUAkWQJKDEHM[XVIAEAEGO__]\PPJROROMOTZK>FL]LVP@GMVWHFPNL:HSTNJFIAMTVWNM>>:KYe\K7=HYQLSJSRY`UTY[UGPZ[LFESKFKLZQREKKVX]RL=EFWRMRHWM^_^LIMSOXa_TC>@>=@DPJ@=CJNX`SWGUH[Y[fdeVXYVIGJOSOW]`J9BFEEG[UYPY`b]WRP?LO][a`__SWOTA?<Q^abaaL<AGTRX\SWRWUTSQHQJVOVUc__ZTXPP<9?MWQSOTMGIIWPWT\og]UWRMLPOLMJIVNFE9EEYOHCHLLMFLO^ZUTMLBOeeUHDBABQ\`YWQAA<JCHEKD:ELL<?>PZn_PGBF8QdrcXMD>JSaabST