P5 40 40 255
QA<B@GAL<B@9V9CHR9JBD@H>HHN9PNFHCPEFHEE@NGEDCFFP<?D?T:GHR@PGIEKBIMU:TQGKFULGIHGGK@@A<C@F9>>4O3CAN6HA@@H<HES1HKBD@IC@ADB?NGFEFGHM@AG=U<FDO@NCHIICHLP:TRIIFSGEIHHFIEBA@EAL>>B:P8BDN8LBFCI<FHN9OICDAPCDAEC@HCDC<GBK==?;S9A?P6K>FCJ>EGQ7OJFHEREAFCD?RHHGFGIS=DF@W@JGTAQIMIREKMV:TOFNJUPLLIHHMGDE@H@H:C=<Q7EDN;NDDFNDCIN9QJ@IEOG@DFFDJ@CAAGBO=<@=P9DBS<LCB@L?CIR:QKBGCSJGEDG@OCDG@ECR@AB;R:FBQ<MBIHKAIJR=OLDHESLHGDGAOJFEBIEN=E@<R>IGT>PBIGJDJHS:QPDKGUKHIDJCJD?>?DCK8=D9P5BBQ<OBD@E=FGR5QLCI?OEHDDG?QEDBCCDM=?C<T:GGQ9LEFFL?INR7OODIFRIEEGGDHB@@>E?J6==6M6FAM8H?A>G=BDO2NH@FAJDC@=B>LDBBBFAK<>A4Q6BDP9JDEBGAFFP3OHDFAPGACEC=JA@A?D=L9=?<N3E@Q7JBFBI>CFR8NKCIBNGIDFAAE>=><B>H<<>9O5ACJ4I:@@E<CBN2IG?C>NFB@??;HB@>;B=I9:@1I0>>P4J<A;J;@HM4JF<CBLBB>C@;IA=>=D;B::;5L5=>I8G?C;E<ACN4IG@C?IF?@@@<JEDBAFAO9?B9O5G@O:L=AAH>EHN4PJ@CDMDEEEB:JDAD@CBL9A<;S3CBM8JAC=L@CIU4NJDG@RFFICDBKEAG@EAL7>A6Q6BGP:JADAICGKS<MHCGBNHGDCF?LE>F@GBM8CB:X5FCM>JBECHBFFO8MMDG@MHDIDFBHA@>=AAI85;3M3>>N8G@@?D=FDO1JM?E<LBC@F?=HDEB=FCM=<D;M;CDL9ICD@IADIN4NKCIBOIEDE@?JEE@CEBL=?=;R:FAQ;MCFBJBDIP6OMGHFRH?FFDBQEDF?FDQ?CG<Q9HFN=MCJDKAFNU<PMFFHPJHEHIGKFA??B?K;=;9O4@AN9JBB@H?BEN4KGBH?OBAACC:HDAE>CBF6D>8P5C?Q:M?@@F?AEP7NHAKDMJCCBG@F=:=:C9F7;96L3??I4I<@>D:;AM0IF=C>IC>=?@:IBABBD?G<@?7K7ADP;KBACH;CEP5KIAGCQGF>CE=E>9;;>>K47:2H0=<K6G:?;D79CI0IE<D=J?>?>?8I>==<D>F7==6K2?>L6G>?=F8@AK3KH?ACNA??AB<JNGGBIFO@CG=X8JGR@OGJGRENMU<RMGIFSIFHHKEH=;98A:F3<:5K3<:L3F=@<A7?CK2GE>@;KD?><>9OHFG@FFQ;BA<T<ECS<RBF?NDIJO7PRGIFSKEFIIBRFCECFFP<BC:T7EEN:LDEGN?GHR:SQHFCQHFGEEFMH@DBG?M8<?:P6EAP;MBB@H@AGM8MKDJ@OBCBED@KEBD>HES?CC>S:BCT8NCFDK>GFU9RKHKERIEFFGEPGECAD@L<AC=T9EDS:KCIFM=GKU=ONBIDSICFGIA