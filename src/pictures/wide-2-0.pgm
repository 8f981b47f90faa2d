P5 40 40 255
Ua^e`_PA=NU^MRMOINX\X\^^WZTPJJFABDELYPVOS_\^bncHBNSOFKWVZXWTO]ccUXTLFCFAHOI@DGQO]fWZV^LCHWZM>;ELPQU^fqifR]SPE<F=G@76DPSFQa[XTQ<@OZXIPKNLMNSX\ZYUQSWRROYLI;2.<RNKNeNTAF6K^cbNSONG>EV_ZTPX\d_PBCIGIE?3;JPHGUCI?OFORLZQaRYSVORPENUkkjfSL@FDR]S:4ETXCJ@ONiZTOKXRSQT\[\[UCLSd\[RE>2<?VgcSKO[`FADBPm[NGJQNV[Y_`heXCFV^]SRCKDNFLWUYRPWYP\_PO]TLQWVKQ^\[TclmM=EP\TOEMVVH:FI[TPNH[\_LEHBPSYWO`Z^MMXgu^NIN[_\Y]eUB5EGRMCK<jd^I>:8DHVUOKCPBEDSd[QJKPUTUVZQLHUKFGIUAkWQJKDEHM[XVIAEAEGO__]\PPJROROMOTZK>FL]LVP@GMVWHFPNL:HSTNJFIAMTVWNM>>:KYe\K7=HYQLSJSRY`UTY[UGPZ[LFESKFKLZQREKKVX]RL=EFWRMRHWM^_^LIMSOXa_TC>@>=@DPJ@=CJNX`SWGUH[Y[fdeVXYVIGJOSOW]`J9BFEEG[UYPY`b]WRP?LO][a`__SWOTA?<Q^abaaL<AGTRX\SWRWUTSQHQJVOVUc__ZTXPP<9?MWQSOTMGIIWPWT\og]UWRMLPOLMJIVNFE9EEYOHCHLLMFLO^ZUTMLBOeeUHDBABQ\`YWQAA<JCHEKD:ELL<?>PZn_PGBF8QdrcXMD>JSaabST*45AAMMQLJJNTHUD\Vp^ZHDHGUZchcXE8=Mckn`g;5>O\bTKCHX[[GOH]V`JNGIPVVPTij^RINP_bkXcG@BK^f_TLNREFBJKcYW?J<ENkd\GYZSH@CEV]bRYUOSRTJE=<7C>AC>T`g]EG8NXrbdJRGMKHLCONPKREKNMKCBB?@DC??;NSTOJOARYmbmOM9KC;9@TSLFSOQVQPC<=BCTVN=2KVXMDQQdYcVdSK:LVRMHYLJEWTLHSWO?BERbk`G>JQD??KLTHRITNHHHWQOIRPPIR]OHUYR<:>CR^eYEOQJEBMNZOQKP[T]GRNXNQOXNNYA<MJN8=>GRTc\ZZUNQTTPUQMHKTV`QPDIOT`fhVYJELIWGCJNU@HNP`XURVb`cUJMXedjZL;?Lafd_WbSIFIVXHMGUDGGO`\b\YWS]UUVVQMUNNCHO[[LNTa^SQ[[W:DDKDEVOXP[SJQRbNTRYNNZJKDSPPPKHW[\JJ]`X69=JTUbKWI`WMFFWRVUME=LHSO^Y^SPI\NZAHR_UGHOUX]ePN=WWRJJTPGGHSTUHRGUVh`ZNTNXKPHSQVWURP[\KG2LVgWNNTRWM[QTIRDHK`WLBJZVOKJORbaZLNbWN@;ILWPSVNJIVZTCALDE@HCGENb[_VQL?KS[PZ_\TNGEINMV[NIJ]^OCIPM?;53BARUIFIUU?HJWK]`bTUPTVLKPSI=I[eXLIMKFB93HMXLIBNNH7FKUQ]S\UTGRfWLHNOJMOXZ`QILKM?<CKOF>?NLB@TZQ@A>HHIDWfZNOPK?KNUUZJC<QTWIQ[X