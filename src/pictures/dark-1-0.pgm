P5 40 40 255
NFCADFAM;=C7T4BFM:MEIDKBHES6UNBLBQEDEBFCSKGHBHHN=ED;T:FEU=QDHGNCINT8TQGJJVLHJLGFEAA@;E@K7<=7O5CBM:FDA>H>CBN2NH<DAKE?ADB<NJGFEIDO=EAAV:JIT;PEGBKCHMR<QPGNGRKEHIICLDB@AE>K<B?7P8FBO<M?DCH>CHS9NIEH?RFCDABCKEDB?FDM9CB6Q;A?Q8IDDBL?CLR7NHDEFKHBBEDAPJHIHKER=DH>Y=HIW@SKKHNGJNV?VTIOMTKLKKFFOFCC?EBI>>C;P7EEO<NBFBJ>DJR9OMEFBNHEIG@BKF@?>G@M>=?:S6DAS<PDFCK?EGQ8QLCKBNLBCHD?OFCA@EBM>CA?W6DIR<NDIEL@GLR9QNCOGUGDGFEFMEJGAKCO>CG;S9GDS@TEIDMDEJR9QPFQIRJGHHJDODCC@FBN;A?9T:DFO=NBFAI>GIP8MKAJENFHEBC?NDECFI@L<>?>R8GER>MFICKAFHS8OLEHGNGFFDKBFBCB=BBJ8:<7J5A?M8L<D>G=CGM6LE>G@NEAGE@>L??DBH>L:>>9M1BEL8L>E@H<EHS6LKDDCSHACAAEKBB?CF@M;?;7T5B@P8JCBCJ?FGP:NLBECLHFECA?N?@?=@;H7;>4K4@;N8K>B<C>@@K3JF@DBKGAA@B=E@<>9BAG:;:5Q1?BK6D>==G8@HO4LHAAAKB@<A>@FC?B<A9F59;3L4@?L8F<?<E:A?J1KG@D>I@@<AC=OFAE>H<K8?>9R6DCN5H>EEI=GIN8NJBIDQECFGHBKCFBCF>K;B@<T6EDL<M?C@H?GGO:OL?IBQFGDGD@JGBEAF>M;?<;L7>AS;KBBAN>DFP9NLCHBPEHEAI?MEAEAF@I;CA9P6EBP:OBDDLFDJO;RPELAQHIEHC=L@@B?D>H:<:8O/<>O4EA=@D=BDO3KE?A@MB@AA=;LCED?FCN<?A9Q7DCO7M>EAI?FFM8RK@JDNBFIDDANDBBBE?P:9B;Q6GBS;MFG?MBHNS;PKCHEQJFCAEDNEDFCFDN<CC=Q<C@R>OFJGLBFJT;NHDIGRJIEHJGMAB?=A=G79<6P1BBO8J@CAJACFP4MGAEAMCCAAC=FB<@CF;P9=?7M6CBO8K>EDH?ICM;QMAFAPEBAEC@B?=>;?=F6<<2K3A=J2C<>9E8BBJ4HH??:HC=CAA;MEA@=D>G9==:R9BCO;K?B@J>BES6QI@BDLEECC@BE@:>:?7H0<95M5:=I2F:B:C;>CM0HE?B9L=<:<>;H=??8B<F5:;6M3?>N8J<D=C:BDM1LG?EAKCA@@A<PDEHCGAR>EF=W:GDR?QDKFKAGLT9RPHLFQIHHKIDD98;;B<G49:1I3>@K8G9B:E8=BH2JD;A<I>=;<=:QFFGBGDP;AC;S9GFP:KEIAK@ELS;VNCGISHFFJJAPFCEDHBO8@A=P6FCQ:JCHBI=JJS8OOIGESIFGJGAIB>C@FDN;<C;Q3FAK9NDCCI>CJM9NI@GALFDECB=MFCCBHDP<?B;R:CDQ>LDJEMAGLQ6RKDIGUGGEHGDLGEDDH@K:CB9R9EAQ>NDEFJBJIR:PIDFHQJHDHHE