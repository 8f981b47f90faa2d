P5 40 40 255
W\Z\PIKKPNbcdQ]`^ZLVKEC;CEY]_[RA:IKJAGS\S\`^UILAMGYOLJ\^]RGJFOIE:DQOMEO:38;@COYYKWe_Q;JAV@L@GVcYNBCHPWRLHPPXQJK97EKNJV^PIPUVZVTAM>D@FVVRKHISY_UTJOCRKIL@JCLEFOQMONLJURWRI@=FQTSDKV`cZVOOUSP[VSVPULTE>BJH?HJTRPK[SQGPMNDELX_`Z[Z[VNJQIHJETLT><DNXHDGOF<C]ZSQXZQI=QbjVPORIIDMNDACJQS^PMN\`FBEP?<@OST_b^ZUKRZ]QNKFEFLKK8..?IGGDOOUTNB=A>CKHCI[efdfPLTVQAD=7?GTQF=BQKICGHGGHS^_XGGINFJUSZ_lePKDIGMHHFLSTSEHRIE4FKOEEQ`bOOHMPRPKISTVOJKSWTSMRHPL^bcVQIPMUVNGEVgiOGEENIMCEOUSNSS^VYJL[ZZEYafLFBRQ[\HCBQOYHNMPLLRDDN\bNWPb]XPH_[cJ^dhMGOa[PJ9AAbY^]W_WWGLB?BS^QVJRA@?EZaeU\]^UT[dYO?ARTh^^ffpk`WHD/0<TS[KD16FJ]UcRXTZ[S^]ZB@ATLk]R_bi`QMFH4.<MP[SJ/:IRVQ]RXNZ][\[_TVUZSoeSUT^XJHBI?AMTVWTLGQ``YLSRWMVOXWcZIRS]YdOIEKNPKMWZPHNTUPJJOZ^WKJOY[QP=Y^j]Zcaehb`RA=NXaY\XYYUVWNFCMMPULLFVODF6PP_RIUUedYTLAJQZgcaY_Z^agUNLL>;JPTFEAJTBIFURTXXUZ[bTR\^Zd]PHScjfbUQIECCVRTFNMOO@=4ELVZ\[Pdi_^i]Z[bOMVgcTPJUMPNS^^dUVSWJ9/0@Vfhd_\Sd][^T[OcXZWc\KEDO@FNai^XVgeV6.,4:T_lX`ZV[WTRGUWh]VVTJ@EBNELO[kfdZ\OM>E;E@WQ^IPSENLMHMUY^_XUMMSb_WGCNQZPWVS@?@NA?9RGN9AGQVRSOWTXQLFB=7GY`SKFUPVJVWMB@OWNLBOGPJMGH\UUOY[NSMVFDCYacWRQSKGAKVMQAKIMIAGRYRRHP][QOT_VVGL=A:QUUS\b\SOG?RUfIMFXYRO[`]UHKVWNBCQSXKUCRDRLFFOZWTQSEKDO;91HNVRaXXFFLYZN:;>RXYWMTGH@;FLUT`VN7D@I>@;NR]QYQYHMH[`\@56N[XQFE?GA@FJUVaVO?@/57CKUTRCLIUHDI`ogQFEQSPOKFESVVZPNLUO?8EELMY^[SD=EPQKAUgkkUPIPMHBGLV`Z^[UJJFK=DBDJNYRRGCEKJKIBPenq\YEKMVQSZaZQSKB596DAPUS]ZeFC;ECB@DHBZj`eNT?OWf]ZSPFGKEHIOILLQNISTXAGIYVR@B?FQVXPIJCDHMVQREIRMEAT\`RVLPFVYbTQUZXL9?;FZRMGNHHAE>NQWFJRNFAVcqVK2@@VX^YQQQVSIRLM^FI?N?B?B=@NY]^^RJ>UbrSJ;J;GI][UD?@EGOUMZPPRSFDJSKKZ`YPNJG>V`rUI>L=DG[YXCFGPRS`YROPJLIJOURETW][ZLHA\`pTNEI;@LQY^VVSYI?OW