P5 40 40 255
LCAA?DDL<@@9R6CER8KCCAJ=FIP8PMALBPEEHF?AOGGFDJFQ?CC=U<GHS8QGDBPDGMT8PRFKGUMEJKIEH@>@;C=N:>>8P5A@K9I>A@H9@CJ8KEBH?JFADDCCQFFCEGFU>CD:U9KDS=PCIFNBDLT9QQCJERMEFHDEKF@?@C@J=@@=P8DBQ9MAEBF>GNQ8NKCFEOFECDFALF;B=C@N:CC7N8CEP9QDA@K;FHM:NJEJCOFEDDCAWLKLFJFS@HHAV=LHS=REIHODHLU>TNHPJSOQIMMGIDCC@HAK<<F;S9HER:H@FAFAHGQ8MNEICPIHFGH@LD@B>FDM9B@>N8CBN;JADIL?BGP6KKEIEQIEFFF@LIEF@IDP>B@=S<GCQ9RBEBIDHLU;TLIJGSIGHDJBNIEHDHBO?FC?V@IGR<PGFFLCHJU9TNCGEWJHFGLFK@DD>ECN9@>:N7DER7M=ABJ=FFP7OJAICJIBDGD?OE?CBJGL:BA;W7GDN;Q@JEKBFJR;ONBJFSIGBFGGHC@=9C@J7?:6M9E?J5L@@@F:CEN7MJ?DBOF@AAE<LABD=FAL9>@:M8FAN7J?F?I@EGS6LKBIBLDDCDBBPDCA>G@N>?C6P5A@O7L?EAJ>EHS5MKBFBLFDA@@AIB=?>B@H8==4M8@DM6K>>=E?AHI4OG@FAKDCAAA=FA><9B>J7==0P2B?J7E>C>H<DBM-LF=B=KE@DAA<E=<;9A<H5<:5J8@@L3J>>@D<>CM3JEBB>KB@>?@:OBA?ADEL<@=<O5HBN8LEC=EAFHT6OMCJBMFDBHD=JCCB?F@M9@@7S5CDO9K<D>I>CGQ9RLDHHSGGFDD@MBDBAFAJ;<;5R9EAO=KAE@I=BHP9PK?DERIBEDDBNICBAD?L9A?9R:FFM9K@FDMBHGP8LKAHEQDDDGEBGD=@9A;F9:84K4C@H4J>A:E:DCO0JF?C?GA?A>C@LCAB@G>L>>?;S9BDM;L?BBKBGIO8LNBKCNFHBCE@PKBFAGCJ;AA9R7FCP<K@HDL?FFQ<QJDJFOFEGFJCPFCCHGGR<@C;U6HFW<K@IELAGKN7NNGKJQJHFLHDID@=>A@H7<=8P4D?Q:K=BCFADEK:MH=GBMD@AA?>KB=>@D?K;>A7Q6@AM:L@F=J;BHP8MJEGENGDFED=K@=;=<:I79<8K0><L5H8?=B:?@K3HE>C=J>>=C>=IAAA?EAL6=@6N6CCN9J?E@H<DIJ5NKEHFPHGAGB@H>7=6?8G3871J2?>K3F=>7E:ABI1KH=E=JBB??=9I?A?:C?M7:;6N3??I6H@@<H;=BM3KHCF>KBBBBE=MIGC@JCO>BC<S;FFS<RGFGMBHKW9QNHLFTLHFHICG><>9@;E49<3K1<=O3C9A<F6>>M0JH=E>M?<?@89NDGEAFBP=CD;U8FFQ=LFHDK=JHT8SNFHCSHHFLDDMDAE>FCO<?><Q6HFQ:OFCDOBEHQ6QSFIGMJJGGFAJE@A?G>L:?@6P4DBQ8ICEFH=EEP8OM>IAQHAA@B=MEABAEEN>=@9S:FDP<HGIEK@GKS;RHBHCPGFDFDALECFAGAL=E@8O;FGP;IDJDMCFGT6RMDFDQJHCFGE