P5 40 40 255
E@;Hbc\DGDRKPOacUF?HEM=HEZX[WIGGRYTKFKWQ@CCK\\^JQMUPA?S]aKMGGIGIDGSUVHNQY]S>?K]PBGPU_Y]YXPDH:>OU]KQJ;GL`NA@NVONSa]YGGGOKRSTV^Y^Y\H;EFGLKb^lWHFOPD4;E[bbSNRc`^XZZCIIPQ[Y\ZTCQVZIBMZdYKISTVKBFPSMFFCKV^^TURNRTRWRUSTQ]liP;G[_OKQYIKFKBKKOOKNPUY[]bSHKFGHBDGY\a\\PQVf`OHTe`WJMEL?MV\OIM\X]WRBG>MC>4FU^WPORUTY[TNX\YGFJIUJ\UcS_XcXg`ULFASL?,=RZK<H[h^TPJFSYfY]WX]NWO\VY^^RZOPNOUXVC65DSRLLRSKGIRO`WaYfdeaRTVjla]UMMAZWWfedMF<>KRWQWMTIGKHf[kblb]SMLTdmY[HJ?BKTUgegVWKFGRUGKGXMTZ^qb]T`dd]^ZUagd[UWE:JLAQagZ[\NIHQ?GIc[]SYj`ZFXUXJXYLRVeVNWQNCE9=PZSWRTJMO@KKdWeT_[]J9GX]WV^MYUlVQSOHA;;7DOKZRTFAJIUMSKUQVTMG;MOREGVXjZbFIHON:7BBKYU]RWMBFRcOE2FNXWUMFAJEB=RWgZXGJMTT6.=PXb\c[ON>KVhcKDJSW[cVVKJ99CX^hZVAPOZ\:<>W[fec_RXSU[ffXUWWW`m_YIJ3;;XU\XUPQV^jLMG[STIZ`]UV\dntibYW[al\\XWBFJa[[POKRLQ\LWPWIH;O[aVYYcdkje]S\`i[\^fXPK_c\PEE@:@TU\TP@>2LV_X\ff]]X\TYacn`b[cVGIYbULILFAFOM][NCMKXTQOOTG;>HX[[^^bU[T^SNPQWILJKCGPQXbbWSX^`OHHSUL?8>GS`jj^KODIEJMJQHQS[Wcr_]VYPT^aYG7<GE>5?GEPZmcXBNHJ?EIAJDLNPT]hc[RWQVV]V?:BVRQQOF<FP]Z[OSQICCLMWY[Z`bbb]^WYRMTWXCFFRJOMUGBHISKXPRXSTSbZUSWT[_bTSYa]UOUVVGQIFHQWNGFVFOCWQMSSjlygYVZ\\b_[JXYTRKINMJGG@DOQJ?9H@XDPABCNcc`IFEPLQYaXFZ\YUKCFLKLG>DMZKA:JFO=F>JJO[ZSBHOXRTY_UASHU`[MGNDLPUMNWQ@;DKOCK9GBHFJABKXaUXP^UNXGZ`b_T^NUQ^YY]`PMU_YJXGULMKOPRR`_XUUXZWR<NadZHJ>FP]\RWYQQWfb[\JGAIEIN[U\[WMBO^fIAPVN@BIHGU\[PV^`XS\\\SQLOX[XRPNUTJILXZYNQMULHDF<AGTE=9AVXWQMOFOPY`TOMNRQ_XQDPOVRVUOLHOJ?DGYME4APYUTSNLXgc`OVPBJLWNKQOIHkdUKYYUKFSO[XNC:KVZYKNIRbaeFKRQPFSWSRLJReRLBQHOAGQZ`mZTBNSO\TUBK^^_L[]VUFHJT_PINVD;<KHKGROUO^RN?OYWRNPCITU[V_VMPDFG\]PDWH@BRPE@@B>IQ[VEEFTSY]TJKSNNXfYHLE@8WaSEU>IPc\TABDLHKGWKRH\`YRKUMQKPU[SCBDFBNSJJX