P5 40 40 255
X\^^WZTPJJFABDELYPVOTHAHCEQbWEGU\VXYZeebO]ccUXTLFCFAHOI@DGQOUOCGEGL[Q@=RRNN]ekkafqifR]SPE<F=G@76DPSFPMNSTSWWOA>HJRNY[ncc\ZYUQSWRROYLI;2.<RNKITOXRYU\PFFLNRIQYojgZTPX\d_PBCIGIE?3;JPHBHJQIPP[UUSVY]MQTiZOENUkkjfSL@FDR]S:4ETXRTMRQRM[YZKX]hXQQ`YDCLSd\[RE>2<?VgcSKO[``]QLVPYVa^OOM[T]XaUFCFV^]SRCKDNFLWUYRPWYbccbjeo]bJ=6;PWWU\]SM=EP\TOEMVVH:FI[TPNHTZd_\V\UbKH4=DLQWVXO^NIN[_\Y]eUB5EGRMCK<QQh`WURPL<64>JMMPLXM[QJKPUTUVZQLHUKFGIUAMRjaQA@NJA0:FSIILPVG_]\PPJROROMOTZK>FL]LSZkbYOUTG7#,:PSRS[\SAMTVWNM>>:KYe\K7=HYQRQ`Y]UbaZF/'=LNKYdVKKFKLZQREKKVX]RL=EFWRXY]KPYdXOC=7RSZWgcJJ>=@DPJ@=CJNX`SWGUH[Yb^W@CMZNG>BBURKSWR8BFEEG[UYPY`b]WRP?LO][Z]QFCEKF@;HTcVU^eQ4BGTRX\SWRWUTSQHQJVOVU[QLAACLXOBGKQCFMP?;BIWPWT\og]UWRMLPOLMJIL@NNJHDTFLLSQLQWdSKDUTMLBOeeUHDBABQ\`YWQQ@IQMZVaRZSXPTIEFALKPGBF8QdrcXMD>JSaabSTRHBNPa^\PXUSJ^[]XULKZHDHGUZchcXE8=Mckn`gaU9?Odid]]VPFYbfZIACNGIPVVPTij^RINP_bkXc`[E:JWhdaWM<1DZleU@>J<ENkd\GYZSH@CEV]bRYVULCOMYUQNID:>ITYK@?G8NXrbdJRGMKHLCONPKRTQMCKMZQPLK?AB@FGF?BOARYmbmOM9KC;9@TSLFSRO@EFGB6:CIAA@>GT\UTQQdYcVdSK:LVRMHYLJEWQL8<HNH?@RK@?ELW`f_YKLTHRITNHHHWQOIRPPIRQM:@S_SQR`YOMKQUcldUMNZOQKP[T]GRNXNQOXNNIJ=8DXU]ZoldZQXZe_cQTPUQMHKTV`QPDIOT`fhVURJJERO]glmc^\]WWT\Ub`cUJMXedjZL;?Lafd_WWYXZDDCYifc]TUXXWObkWS]UUVVQMUNNCHO[[LNTd\bc]OOakYIIRa]Q?7J[QRbNTRYNNZJKDSPPPKHWYUU`c^Q[SRHLQXQJ=COZFFWRVUME=LHSO^Y^SPI\TK=Q[[LTII@LZd^UDDLSJJTPGGHSTUHRGUVh`ZNTJE:RUY@H=KGZbfc_X\WSWNNTRWM[QTIRDHK`WLBJLL?HNTJPOPFO]`a]^TOJPSVNJIVZTCALDE@HCGENLOKIUPJFGUSOQUb`]YQMMV[NIJ]^OCIPM?;53BARDI;;QOP@CNSGJJ\ZWSRXKPSI=I[eXLIMKFB93HMXA8+3PW[LHTTNLSkjdbacLHNOJMOXZ`QILKM?<CKO>5,5GPZHGGBDLXc^\\c_NOPK?KNUUZJC<QTWIQ[XL:B=ILb[XG;ALT[X]U^T