P5 40 40 255
acn`b[cVGIYbULILFAFOHEAZbWJ;AJQMHXkhUDQN^^bU[T^SNPQWILJKCGPQEEBPTPG<9GNVW[fYROSFjj^KODIEJMJQHQS[Wcr_J@PZZPQQLHQW`VWKPYTGmcXBNHJ?EIAJDLNPT]hcOS[eXKMYZNOWcXQHOXNN]Z[OSQICCLMWY[Z`bbb]VV\]PDRdiLDI^`^WX]TWSKXPRXSTSbZUSWT[_bTSR[ZZL@Nco^MJY^iadi]TOCWQMSSjlygYVZ\\b_[JNDLKGASbo_SAMM^\dn`[XDPABCNcc`IFEPLQYaXFC<R[aXYW]]ZG>:FGRZ\XO=F>JJO[ZSBHOXRTY_UAF<PVcZKKT\`QCDNMRR]SOCK9GBHFJABKXaUXP^UNQMWZceRVSX]QHDHAGFP;YJXGULMKOPRR`_XUUXZWfbYOLRP[c_dYWJFAMNE7b[\JGAIEIN[U\[WMBO^fj^ZLFCMWg`]KOLB89BC@\\SQLOX[XRPNUTJILXZYYQRA=.?JhlcTKVORMSWXMOFOPY`TOMNRQ_XQDPOVG=GDD08J`l[I;LOPR]lgSNLXgc`OVPBJLWNKQOIH@>JPO:<LYg_S=:AO\b^XKNIRbaeFKRQPFSWSRLJRQLQX^IAKL][aM@;BFGHDTUBK^^_L[]VUFHJT_PINUOJU]R=IDYRdONBPEDA=NPCITU[V_VMPDFG\]PDWd]QRTO<E=K>TKaX^HBNR]TJKSNNXfYHLE@8WaSEUcWGKHMCNCGCFCVX`PX\cRKUMQKPU[SCBDFBNSJJX\SJK>?GXN@FLSOT[Z^giX\^^WZTPJJFABDELYPVOTHAHCEQbWEGU\VXYZeebO]ccUXTLFCFAHOI@DGQOUOCGEGL[Q@=RRNN]ekkafqifR]SPE<F=G@76DPSFPMNSTSWWOA>HJRNY[ncc\ZYUQSWRROYLI;2.<RNKITOXRYU\PFFLNRIQYojgZTPX\d_PBCIGIE?3;JPHBHJQIPP[UUSVY]MQTiZOENUkkjfSL@FDR]S:4ETXRTMRQRM[YZKX]hXQQ`YDCLSd\[RE>2<?VgcSKO[``]QLVPYVa^OOM[T]XaUFCFV^]SRCKDNFLWUYRPWYbccbjeo]bJ=6;PWWU\]SM=EP\TOEMVVH:FI[TPNHTZd_\V\UbKH4=DLQWVXO^NIN[_\Y]eUB5EGRMCK<QQh`WURPL<64>JMMPLXM[QJKPUTUVZQLHUKFGIUAMRjaQA@NJA0:FSIILPVG_]\PPJROROMOTZK>FL]LSZkbYOUTG7#,:PSRS[\SAMTVWNM>>:KYe\K7=HYQRQ`Y]UbaZF/'=LNKYdVKKFKLZQREKKVX]RL=EFWRXY]KPYdXOC=7RSZWgcJJ>=@DPJ@=CJNX`SWGUH[Yb^W@CMZNG>BBURKSWR8BFEEG[UYPY`b]WRP?LO][Z]QFCEKF@;HTcVU^eQ4BGTRX\SWRWUTSQHQJVOVU[QLAACLXOBGKQCFMP?;BIWPWT\og]UWRMLPOLMJIL@NNJHDTFLLSQLQWdSKDUTMLBOeeUHDBABQ\`YWQQ@IQMZVaRZSXPTIEFALKPGBF8QdrcXMD>JSaabSTRHBNPa^\PXUSJ^[]XULK