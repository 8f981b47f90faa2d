P5 40 40 255
HEAZbWJ;AJQMHXkhUDQNRJW]Z\XYUNSV_fgdTQVTEEBPTPG<9GNVW[fYROSFE?HHY]`TXQTM[bsc_GKBJ@PZZPQQLHQW`VWKPYTG=@AAKPZT_R\KUVb]`XaTOS[eXKMYZNOWcXQHOXNNILJDGJ^Z^CTGTVVWT[acVV\]PDRdiLDI^`^WX]TWSUQA??SPXDSGIIAFEYbcR[ZZL@Nco^MJY^iadi]TP\^I:>PML=MSVL>??LHNNDLKGASbo_SAMM^\dn`[TZP@7FHJGCEMWSLJRWLEC<R[aXYW]]ZG>:FGRZ\XSOHB@OIF>AFYhePKRaYLF<PVcZKKT\`QCDNMRR]SSDB=JXR[YWQ^jiVYbnfXQMWZceRVSX]QHDHAGFP;==C=FR^[a]]b_UCJ`jcYfbYOLRP[c_dYWJFAMNE7HRXRZ[feh\_fe^SYfhWPj^ZLFCMWg`]KOLB89BC@O\bbc[dZkYYVUZOVYXHAYQRA=.?JhlcTKVORMSWXf\jfkOPTaOKT]iVPCHLAG=GDD08J`l[I;LOPR]lgb\jg[>HV`F6:GUMHEJRH@>JPO:<LYg_S=:AO\b^XQIYTQ9@FE?8<KQTBMVh]QLQX^IAKL][aM@;BFGHD?;FEIAK??CMBOM_Q_afZUOJU]R=IDYRdONBPEDA=<7=BFPMECX_V[Y\NUV_Xd]QRTO<E=K>TKaX^HBNRQC9>FSNKL_`ehhb[^UWPcWGKHMCNCGCFCVX`PX\cYN?BEHJQ[hZ]_aTFQMOK\SJK>?GXN@FLSOT[Z^gi[I>@LFOR\\LTaf`RUNIQTHAHCEQbWEGU\VXYZeebPLEDAINVXSDCORJDDE7BUOCGEGL[Q@=RRNN]ekka\Z]]KPGYTN@KXXQKH@4:PMNSTSWWOA>HJRNY[nccdc`]QS@IIKKMVTJFJIB>ITOXRYU\PFFLNRIQYojgkkgihdJMSZ[VaZVEHLVZBHJQIPP[UUSVY]MQTiZOPVX`gkUSKNPN]caSEP_oRTMRQRM[YZKX]hXQQ`YD:HLTO[RVT[[\b]ZCDKem`]QLVPYVa^OOM[T]XaUF8CFH<GQMMMV[]`WPTW__bccbjeo]bJ=6;PWWU\]SBNLLBHRMSW_a[PKJ\`gcTZd_\V\UbKH4=DLQWVXOKOHGLTXLLKXTNHJY[[OKQQh`WURPL<64>JMMPLXMMNSXVVZa^UNICAHMTMG=MRjaQA@NJA0:FSIILPVGGJWVUNRSYZXPFGGPNC65SZkbYOUTG7#,:PSRS[\SKPcgdPONVXWNFENRN?3FRQ`Y]UbaZF/'=LNKYdVKDJT]kOI5=EMNOOWYPG5KXY]KPYdXOC=7RSZWgcJJFJBMaXT:@:IHWOMOV]EOb^W@CMZNG>BBURKSWR8BITILTTQFLJQKcWRDWZKJZ]QFCEKF@;HTcVU^eQ4BR\QOX_WLKR\VfUVK`]YZ[QLAACLXOBGKQCFMP?;BVOLNRR@AI[YS[^mY[KNYL@NNJHDTFLLSQLQWdSKDSDCBNSFGJZSRWfl\PEN_Q@IQMZVaRZSXPTIEFALKP???=ACPW\LDE`fZF@FNRHBNPa^\PXUSJ^[]XULKIAEGKMW[VQI@9N[PH<LI