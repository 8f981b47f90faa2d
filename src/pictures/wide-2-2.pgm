P5 40 40 255
THAHCEQbWEGU\VXYZeebPLEDAINVXSDCORJDDE7BUOCGEGL[Q@=RRNN]ekka\Z]]KPGYTN@KXXQKH@4:PMNSTSWWOA>HJRNY[nccdc`]QS@IIKKMVTJFJIB>ITOXRYU\PFFLNRIQYojgkkgihdJMSZ[VaZVEHLVZBHJQIPP[UUSVY]MQTiZOPVX`gkUSKNPN]caSEP_oRTMRQRM[YZKX]hXQQ`YD:HLTO[RVT[[\b]ZCDKem`]QLVPYVa^OOM[T]XaUF8CFH<GQMMMV[]`WPTW__bccbjeo]bJ=6;PWWU\]SBNLLBHRMSW_a[PKJ\`gcTZd_\V\UbKH4=DLQWVXOKOHGLTXLLKXTNHJY[[OKQQh`WURPL<64>JMMPLXMMNSXVVZa^UNICAHMTMG=MRjaQA@NJA0:FSIILPVGGJWVUNRSYZXPFGGPNC65SZkbYOUTG7#,:PSRS[\SKPcgdPONVXWNFENRN?3FRQ`Y]UbaZF/'=LNKYdVKDJT]kOI5=EMNOOWYPG5KXY]KPYdXOC=7RSZWgcJJFJBMaXT:@:IHWOMOV]EOb^W@CMZNG>BBURKSWR8BITILTTQFLJQKcWRDWZKJZ]QFCEKF@;HTcVU^eQ4BR\QOX_WLKR\VfUVK`]YZ[QLAACLXOBGKQCFMP?;BVOLNRR@AI[YS[^mY[KNYL@NNJHDTFLLSQLQWdSKDSDCBNSFGJZSRWfl\PEN_Q@IQMZVaRZSXPTIEFALKP???=ACPW\LDE`fZF@FNRHBNPa^\PXUSJ^[]XULKIAEGKMW[VQI@9N[PH<LIaU9?Odid]]VPFYbfZIACGAAFFBMQI?7=:LQPXZcO`[E:JWhdaWM<1DZleU@>A9/2@AFDEB?BAFDDY^h\VULCOMYUQNID:>ITYK@?OQD9925:FA:8@B7DOgcdTQMCKMZQPLK?AB@FGF?BOZMHEJKCFA=8<FFOSc^]RO@EFGB6:CIAA@>GT\UTan`PDNUIG98=AQPZY_[UQL8<HNH?@RK@?ELW`f_Y_[OEM]h[K:7EK\gliYN>QM:@S_SQR`YOMKQUcldUVMJ9LQ_NNFKLPZd_YD@7IJ=8DXU]ZoldZQXZe_cQOFKGPQ[VVLIDQXaYTK@@URJJERO]glmc^\]WWT\UQKCGIUYVRJOHTLKFUWTHWYXZDDCYifc]TUXXWObk^R=KLZ\]O=@DWLDHU`SJd\bc]OOakYIIRa]Q?7J[SD6DV\XL@?HHOBAHV`XKYUU`c^Q[SRHLQXQJ=COZH=5HWUKD@KFPNOMNKST[TK=Q[[LTII@LZd^UDDLSF37HVICBKTOOJJKLNSZ_JE:RUY@H=KGZbfc_X\WSE8@KVJEFTSPT\^\SMGR[LL?HNTJPOPFO]`a]^TOJSHVR_RWIWERL\bWWLKEDLOKIUPJFGUSOQUb`]YQMV\lZ^WcSQ?FFQPHST\KADI;;QOP@CNSGJJ\ZWSRX[YWSPR_]P@IOSQO``mPHA8+3PW[LHTTNLSkjdbac[Y_VNCROKCGHIKWcir_U>5,5GPZHGGBDLXc^\\c_[STOLPMC=HLLHXmmaWU`L:B=ILb[XG;ALT[X]U^T^ZmURSPA8@@47J\YXV^W