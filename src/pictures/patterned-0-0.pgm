P5 40 40 255
ZIELJMDG?JXMc9DIL#23FA?:RWO/ObWL6CIQXB>IPD@=@LPVAE_Rc4EBL2EHWNMIfdT#KdcV@T]\VBEUACDA4?KXR[eLd5I>M2QTYSSC_UX#Ndj[MJICB?ESEKGPGOW]YfyU`+:0UNkVe\[HWZ[6YajhTICLVUN[`\[XOGL\\[bG_;F8RHnN\KQ/HQeKleibVE:<DRMVjeiaTMCOLOP=\>A,NImGVJP6EQ`CbTSCGCJBQLCEshm_K<:O9@;0RNXEVXsVOGSCRQ_=bSMCEIRLVUPP^`ZV9;5J?I<:PDN<EEeXCMNG:HM=UK;:?RPJUYMN\JA7-=BS897DMC@?ON_\FHG;6GNBNRGK:USYQZ[UWE0/+EMZ@KDR]I>>WV_]RVE:7FB?SnTUA^WYKMHGUK;55QJV7VGLP:0E\ZXXbYJ9C@C:TiJO4HCHC>B8GCGA>ILT<JI<M1/;STTUTYI242D3[iV[?T?M>IAA]MWNTTT\GKE3P3=:E=MRSWR>:<C/EQN[O_MPHWNBRJNONNNTC=7)H:RGVK[GAETLA;<%@EOffmYRKZ`ZQG=KJPFXQR?,C=R^fUcUODIKKL=->>>U^nXKVjiOQHCI9=9YPL@:ML`jr\aPUQSGKVNEPI5JT`F9EbqmYIH?6;5MLUNE]PVUQKRAGRI99OUBPF36@V@3:Wd]\I@82>9L:;M>fN]IR9H<IXY:8U_>TL;3<K?1/IOXH/'35>5G?79/J<SIG7IFFEG-9AY,KOPGFJB89OPS=2*08HE]@@96SIcQW<XFGGM5>@R+OTSTU_IF=RSU:5616DM]LVIBWMfWU9aPK:H:DIZ1KPM\UeFHO]^YCB:==OQ]I_WI\Xj]V;ZLMDMJKMYHWK=EPke]SXYOAD<C8EQ`M[QL_TmdY>RQRILVWVP?OL7:HejTURPECBIRKNQX;=?GTEV[Z<CDEEOPQEE2KP??A[^N=DJDUS[KFS_iCGIU[QQTYDHJKGJKMUJ<LWNUR_^ODDD?RKPGP__`8E?IRCPJ\EPIJIMKLHL>SYY_PYONLIC>VQMOPgbe<NFJ[MTDPE^SS@C@HINGgaRPTh^bNSKN<CKY`fKD#12K[=?C\EWEI?MC@;I;ZTIJ<^NI4AIP:>Rdf\H>#@8Q`B:<TEW;GGWB:END]_EB:VT>5Hjm>,>HQL86/??OYFBHY?S7HNcSHMR9P]F:%96#)=TZC16EIJ>E=EGGUEKIV7OCMYk\WLJ-GQH:3<?.:BTNI0#2:PFJ.1EAX7JD`?_SPCOHGGL/IE>42@D5C7<0T?+=8XLU.,54T/E=YFgcZHK?AJP>JB8*<MNAGAD9UYAHEi^Z96B:b=ZPiVp^[EK?SdoSdTN9AQRIMOULRRCJBW?K8E<4S9KDbDYIR=<.GWe>P;?06><3.36=MG@D<H7I:QII`FVUpKeMO6=;YfwHbKNBFI=12ALIRF6:-6+D5OLIW<RX^HijS994NZwVpXI>>T=3.@JPSI,1+??U<?IEZ@_^bJe^B/78ISlLmWNC:XAD9R[UUK59/EObIFJ?V=Q\hJ]NF>L@VVvJiVQPGkZXNUd`QDJF@;@YHNF?R4NXiKUIOU[FNQe<QCEOHbWUMM_Q