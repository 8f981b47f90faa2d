P5 40 40 255
S]hVQUk]UIG<INL::ILQY^`UZII@XOJGQ[^\RFLHDKZFACXSOFA9HX[XFD=ISLOJVLKBLB?EPSMMTNWL,=IOCGBMP[TKQ]bbQH>HL??BRR[YTGLYNA5GPBC97<>N=B7GKQLOR_ii\A9?PPRVSQG]\[QTGF5>EGPF;FK\MPGPMXPUJTXZZJ>>Rcc^OOM^TMBJEROSKKIHCIMZSIJMURMWTbWa\YHFUhb[EICTRP?CEYTTRW[OIZfplULGU\PPGYLUJSMM_]_WQVX[OF?HHZV]WTQ@O^abdVOGUYLIATPZGAGPcQWWTNIY][WMKSMX\aZA\a[^c[PGP`JF1LKUA4<CaK[Xf]VUVW_QOTU`ZaTBQ[PY]YUTbgVOBFIQNAGG[J\Q`WOIGOPBBJQ_`nYKVaYic\Z\_WOUYRC;GIRLVR][db[XLNJHDFDOUeZME]bhecdWPDN[dP>3ABPW\c_a]aZRHC;@@B=CWdaR=TgbZ\dTF6=GX[OEJGNRQ\Sc[^]XP?EWZSEH\c`N0>QU\X\LJHFDLUVMSSYVM[Yi^``OF:ERR\^Z`ZWICQTWMGNJL@<AKS[Qd[k]QLKUOR\UKFU\\geZNNMJJSQUPRLPPSQWSF?9VamhW[NWERNUCUQXTeaF=:HCSV]^XWW]VNRZTFCDS\eldcLNDRFRCTJSU`[E>ATQMR\VV_ccTPY[TC<;E\`e]iT\SXGMMWONSTT;@B\VMIQKVV`[RMPWYMPCDLS`[cNPMOIJXV^XaQX@FB`bJSSEFOULOO[T[DODUWZ^TTDKRQHEVXfXdLQ>MHXZD<DDLI?DW`XNTGZXgWMZPK<?MKC=?I\\cJJ<PHON>9>JIH:GWZPFI>RVgYWXXDGFZVLGGJSIO==:MKPIF5BSUS?RWYKKHFPPQALHJ8AEQTXUPMPOK=72?DJDHDP]c]T\VVUXK;?=DFXJH>NTMSP_YUIGE<77;?DHWX_cihh_OQT]DBGFE@PF@@JVKNJUMNHUTLAA<FFUX]S][XWUFOCP79<?@DIA;EKVA>6JQZ[__PFCEKRaPRJVV[WYMP;H>HOMODFD@F8B6;=OVQSUZTMTQVX[>BHYY_VVKIDCGBJEPQOH;F<D542DOS[S[LTXeZOC>FV[bfaZOJCCNIPHUSNH>H=C8;:KLGMJN;Mbp\MGRY`_`^^TIF>AGAI<FGG=5JNWG@;?EGVSXBT_t`N@_b_V\RPIEU>OSWP9=?A83DMRHJPSNDMGC4CV_^X[[XNFNOOH=J=SPQN@KJRF?CGFKWZI@CRIA9AHHJBHRM@?HF?8/BCXMJF=DFWTI76=EXTKCK`WC4:GHLI\YPAEKUG;*06MJA:;OHYW\B<CGNID>H\bZLEACFGVTUCSWbSH9=@UPE95@6?CVNQTLHHRKN`rqeVQP\YaLZK\]unfTSN[[Q@;B<>E]YbYVOVYOJV`eaY\W]RU9TL`Ydch\d`bXRG?699CTTXUZdc]WSge`WX`^VGL5HAZSZX^XWZ\`aQF<LLSVRNRUYNBDEVQLQQXUUFQBF;MHGEDOHRR`hVM>OIGNKGCEOHB=KYeWRDACILUGG?FJPRNPFO_dfSUEKLHJENJKJDD9OMfZW<78OOZ