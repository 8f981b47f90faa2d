P5 40 40 255
D<DDLI?DW`XNTGZXgWMZPK<?MKC=?I\\cJJ<PHON>9>JIH:GWZPFI>RVgYWXXDGFZVLGGJSIO==:MKPIF5BSUS?RWYKKHFPPQALHJ8AEQTXUPMPOK=72?DJDHDP]c]T\VVUXK;?=DFXJH>NTMSP_YUIGE<77;?DHWX_cihh_OQT]DBGFE@PF@@JVKNJUMNHUTLAA<FFUX]S][XWUFOCP79<?@DIA;EKVA>6JQZ[__PFCEKRaPRJVV[WYMP;H>HOMODFD@F8B6;=OVQSUZTMTQVX[>BHYY_VVKIDCGBJEPQOH;F<D542DOS[S[LTXeZOC>FV[bfaZOJCCNIPHUSNH>H=C8;:KLGMJN;Mbp\MGRY`_`^^TIF>AGAI<FGG=5JNWG@;?EGVSXBT_t`N@_b_V\RPIEU>OSWP9=?A83DMRHJPSNDMGC4CV_^X[[XNFNOOH=J=SPQN@KJRF?CGFKWZI@CRIA9AHHJBHRM@?HF?8/BCXMJF=DFWTI76=EXTKCK`WC4:GHLI\YPAEKUG;*06MJA:;OHYW\B<CGNID>H\bZLEACFGVTUCSWbSH9=@UPE95@6?CVNQTLHHRKN`rqeVQP\YaLZK\]unfTSN[[Q@;B<>E]YbYVOVYOJV`eaY\W]RU9TL`Ydch\d`bXRG?699CTTXUZdc]WSge`WX`^VGL5HAZSZX^XWZ\`aQF<LLSVRNRUYNBDEVQLQQXUUFQBF;MHGEDOHRR`hVM>OIGNKGCEOHB=KYeWRDACILUGG?FJPRNPFO_dfSUEKLHJENJKJDD9OMfZW<78OOZBBAFWY\VaV^bjZUOC>FHG=C:>JLYHTPh^J03<ECKBSRZifeccb[jeRKENPVWRGDFU_[[QVZifV?A<?1CPXU^mkkdc]YXYJP@LLSVPMIOSaTYIORbb[NSOFCDWh_^ZX^SHHGVOG?7BSa]RIO[^gQF:KTfabSXTLE?VWWQPUXL:7BFIGMC;K[VGGYeW[>>2GFVZ[Z]]SC?DHG@EMSI<>GQMGC?AQc]QLV[UR=25JWTVKTU\N84MNS?GT\TAJZ\TLWXZXXPQ]haRPLFJQcWXEX_hWKGGTOIJ\\TJW^bRJFIOFLMV[bRH=KFTP]LQCMRhfj`H\TXTg[O>PQVFF=JOSHDNUYD8=KO[Y[KNJM]loe\NWK^dwYODWJJ:8*=AMBEMOTGICJI_\SCOYRYclVLMPT`dn`R=EBD<6;PajYQW\bWUV[]fb]QROJPVXA?RQ\YZRTOG@???7BNeii\Z^cfggha_MJEKQPZZUBFGHVJJDUQPAC=8;OSfdtg`__ifoceQLLRK=ERXG>CKJUGD:HMZOIB@HSIYYqh\ZPW]ig[GEOb]VWeiXNHQHQKAAKSYTQONSSMUYcc[\^bjiaZOYbtr\ON_UVN\Qb_THLTWZOZ_gVGHVb^[Y`adhh^\_cbhcZRfffXcS\VRNVYWYNVWfQM?PTZSLOb_bJKXh_KORSJWVQPbWe\TKWZ]\QNHbSPAP]ZSE<KHQEDW_^A=HX]c_MLWNOGB@TPTPHF;SKUMUTUNB5@CH>8GN[JKEKMNI9JMLNPIEONQQNL>BFWc^[HPEI?@DFIHLSXURRQUTOY