P5 40 40 255
S@>;@DJI9EJNgHDGXSeZXS`NJNPM_X9GDL8=P^HOXJJLHML\JE>;bYd^aLdWRT]TH`WNX`BPR\OKVUGMUFBULS?U==1,XMcPWFRA8@H=EKTKbXDNHVWSZHFLVLQVPI<V?FD4[HgOQ;ZJA0@4LP`?VY<DHadXaWZbRMAHIO<R;LKI`IYKQ8RAB,C2L>VBaG21Jehb[[bjPM>KEC<U>OUMX@JTW<Q@F3O6PDPFSL,37Y]ZWbjq`HCKGD?_W\TKbV_c\IULUNU=HFZK_WAH@OXa]cb\PBHG>><SKIN=QHTND9NUQG<<GNN3LaUQDFKKXSVJRKPE7FBZHYE5DAM=@AmocXLBESV:TY\\XMDARRQ@UYc_MUIZFYI4:+9'=7eb^OENYhaK``ajjd_YbRWR[^giXP<H:MJ2F+B/N;_YYZTXgiqNcWRglm\U]\aY[GNUMHEL9@A*C.J=V0K59@GXda_DUSTrid^URNKPjPEJDSMW9<:$P5UFU;S=DI[gaVTB]WKVP^ILDS\]YA97>Z[bIFA%H8MBO<VGD<KNMDA@\ZDKGbPQEKNN^C<:E[[YA4A+G*>5>/BDVS]JB2A1WUCHCZHKMYYTY;28Ncg_O8I/O+4+</OEK<ICN@M/SPFZQcRKJBMEX5)4ESeeUD>,G;5141PGD?RQRGD4WXP^DPBBMF`FF/.4AN]^VIH)J:@@AC\SM7JOcYR5cjOM6WQKKEULE7<=IQ]ZLFC:LRQSTBgY`RSLLVL:YfU;2RPMINUOUPOHHIUK>5@ASDVTU>bU\JQNZd]9ST<.+EFKQ_QPfbUVTYVS==DJgNSDS6ZH\PYJNS\>QF6<ASEJc\[GWLNOPSVSDAEHeQZBJ.E=GBK7JIU1EC1B;PCKdd]KVFNT[RMQCWTYcV[UX3G?UMP8M?K&<A@[WgSY[`[OTFRZMD=MHLBFQKQMH*B=H@M=RKU%2/;LJWLSGQQUibfkUN5TNN@@WGBHPBPDQYbZUUQ4:07WchVJ;BSUjmbeYYJVC?73]AJGMBGAJS^VQUT<D:@\\]E8<CSLT\YXX_R^6GD<_<Z]lSJAIS^LCBE3PTWeZO<4DIVJAFOTPNA>#8EJfJdVZA?45<G=D<L?YRNcVW<8>BCD@>MYYWHH*>KQiIUKP:H@A6J2ADgJbV_]QWECDHRVN?UVSIHJ$(AUhBEAQ?O<<==2;E]>GBMcUaFF:LOX]IVJOVVN,)>D^67IiRX>FHVIHWT6EN^gYdOSG][VmXGD4KBI(-<BW9>RoPF1>P_LCLE#7JYeQWIIIWYKlOM<<G>@18IOkJCNfLI0HScD?GN,QSZNP\YUXWT;l]YGBG@L58GTwbdhmP[OW]YCJVd8YUUH?LX]d]TIZDXDA45A14>?fWVLYJ^NUJU@NQ\8UH1*.CJO`O;6\NTIKMFU4BADhXaMTObZTNQB\kiDVP;0)@FVb[KH]MDMDQAXBXXOgMW:HBZEKUjKUcjL\ZNDGNNJQRQ@[^EMHR8K>[`QdHXRcN^DPV`;H[qXcTJKM^XFEQ[JlbQYNR=TJeeMUBTWbSgZf_gNOakVcSVWX]K:?^d\^RXcZS9J;^bPK6K`o^hZ]ZWOP]Y>[ZICIRNJVbha