P5 40 40 255
KDEBAG@O8C?8P6CBN:MAFAK?DIQ7OMAGEPIJBFEDQFHFCJEN>FB<W9HGR=NEIFNDKJU>ROGJHTKJKFHDGCDA@?>G:<=8P8DBJ:J<C?G>@GQ3OH?G@ICCAAB>NFFH>JFNA?E@W5GDT@PHECLCKIR<OPDKJRJFIKIALG@A=D?I;?;7O5DBP7J@D@H>HFM7MMDJCLJFFDC@HF@@@CBJ?AA9Q6@AN8L=B@H@JGR7ONCHCNIDGBECQKKIDKHQ@EDBV=JKUDVIHEOEMPX=VMKKETLHJKLGLEEB@BBQ=?C<U6BER<JDIEPAFLT4MMCLGSGEGEGBNEA<=CCI:@B;R;CEM9MCDAG:AKM4LKBF@ODEGCE@NDEEEMAQ;A@=V:GCQ:N@LGK@GKT>PJFKDTIEGDFFRIFFAICOAAD=W:IGS<NGGHQAGIS>QMCKGVKHHNLFLDBBADEJ<AB<R8GEP<JBADIAFGS;MODFCQICDFEEPHBB@GDR?@B@T:CBQ;OCDIL>KLS:RIGJFQHJ@II?I@?=;C>K9<B:K4AAK:ICACH>CFL4KH@GALAD@AC>KD>C?F@K=?A:R9E@N<K@DCG>DFQ5NKCHDMAEGCDAIC@B?H>J7??8Q4@FO7MABAK?DJN6OHCGDOJACCDAFCA?9C>G6::6P4??L:H?A@D<AEJ3MI=I@KC?DCD;D<;=9>>G7=:4O0?<K4H<C<E<?BL2LF<E=JBBBAA;KB<?8?;K:;:7K6=@I9H;@8E<EAO5LF?A?IA@>=@<MEEBBCBM>>C9P4EAQ:MAC@I?CIL4PLFIAMGDECC?LBBC?CBM9>=7O4BFR9MAE=I<DGI2ONDEBQF@FCD=IF@BBE@K;?@<Q9BAP7I@CBL=BFO5PLCFDOJDCEH<MB?BBCAP=?B:P6GBP9JAI@JBGHR8OJBDDPFBDAF>J?@?>A9I58:6O4BAK6H=A>E;CCN2IK?F;GC@<BB;MFBAAE@I;B?8N7FBQ<J@FAG?FJO8PFDG@SHEIGC@PHFCCEBN;AA;V9GAO=JAEEG?FIN;QOEJCPEFCHG@ODBC?GCM;?>=S<DDS?QFDEP=HOQ:UOFLETIIEGG>KA?==A@M7;=6P1C@L4LACAI=ECP0OLCD@NCCBEA=LEA><A@I:;>9N9C@N9I?D=N@GKQ6NLEEFNDFBEAAEA9;8@9F58:4H4<;M3F=><C9=DK3ID?@?H@?CA?;MB=?>C?N9=?:S7B@L7MAD>H<GGO6NJ@GBPGDBC?=E9>>:D7F48=5L/><J1D=?;C3B>H2KG;@>J=A:??<HB?<;D9J58:6G5B>K6J;@>B;AEJ3LG=F?LCBA?B<PHCFDFDP?BD>R9GHV>ODIIMALKT9UOCGGRLIKKFCD@9=6A=B4865I3?@H5F:A;B9<DN.ID;C@J@B===<OGDEBLDMABC=T6GHT;NELEM@GIS8QLHLERKGFBDDMD@E?GBL9A>9R;DDR6LBEEJAHHS;RMAGDQIFDGHBKEABAC@J8;@=P:EAQ8GBDAJ@DHQ5PJCIDKECBDD@RGDBAGDK<?><R:IGQ<MCCEKCKHS9SMHNIUIFCGC@PHBH@EFQ<B?=R;EDS=M@GFM>GJV9PQBHCTGHEIHA