P5 40 40 255
OKLKMMOLLOPTTSMMOUUTSSTRNNMTRPJKMKHJOUPQPNNONMOPPMKLQVVTQSSRQSQRMSNTOQLNPONOQPLOQONSRRMONLHHPUXRQQPNJMMNNOPSTSNOPPRSTNNPNOPSPMIMMNMKORVPLLPOJEHHONQONOJKNRTSURTVOOMPPQKOLQPQRRTPMMNMLELINGNPSKGFNTXWUTVZNONPOLKONQSTPOORONMKNHNKPKNQNNEEIPTTSVY]PKJLMKKPTSQPQUSVPPNOQOOJMKOQPPJJIKPRSTTSOLNNLIKORQOMLRQOHLOTPOIKMOLKMSROMIMMSPRPOORNJMLQRTNJIPPKHOX\WRMNNQONPQTSSKKKQQPLPRWUQQNPOTPJDGHCFLSWUQKPRVQRQSUWXRTSUQQRQTXXSOKJKOOHGFJEKLRRSSOTWWVSRPRWYTRQTTTSROPSRNNLMMMGIIOJNKLJJLLUWVRQOPSZYUTSQOORUPOOMPOPMKJEKLQMOMMLKNRYUQMOQOOQPPMOMQTTRLKKNTVTSOOGKLONNOPONKNSPMHPRRNONSPSNPPSSMKJOSUQPIMGKHJIGJJNRSSPLFGKPPMMMQNOPTUSPJGJRVZRSJOJLIHFFJNOOKLNPJKKOONSRTQOPMQNQHFIORYVVOMJKNIGDKNPOMQRRLKMORRUNOLLQNWPMGGJOQWSWQPJKOLMJQTTPJMSWTNOTXSPKQQPONSRMKMMRRXRTPPNMURSORVVXSRRRSLORWSKIOQQQRTTORQPONRLNINONRQSOOTRUQQQSVPNNOJCEJMORTQSVWSSSSTONLNSSURMNLRQUSRPPQPNLKHIJMLNWTTOPPPQRQTPPNPSSTTMKHKKMMMKOMOJIJHLILKPWWUPOLPSUQQNPTTWRVTRPKKLRPNINJKGGJLSSTRTTUTQQNTUSNMORSPSOTQQMJJLOOONQONIEELPPRPSOSQTVWYZTOJORRMNNQMNNONNRTTUQQNKGCIQWURNKLQTUXWWUROQOLIKPPNNLOLMNQSTPRNMHGKSTQLHILPPNTTTRUPQKOMMPOSTTTLMMQSPKJJKNORURLHFLLQOJMQTRQMICKOSTTWTPOIJHJMLMJMNPPRVSPJJLMNNIKRUUSPLGMPUUSSPNMLMKJMJLKTSSQUTQPLMLNRUNLUVTQQMFGNVVSONNPONLMKJKNSPLLRWUTOOLPRVSOSPRRSMIFLRRMIOVUQLMOQQNQPMJNUWSSOQOTUTYUROLQPMIINRQOMSXVMILUUSMPKHFMVWSQOOPUVSXRQLMNLIKLQUVTNRVTMHOTVPNNMJOPTORSUSTTRLWSSNMLLLJINUXZWXUSPORTQMMPQLOOQKJJQTVSPOSOVOOIKKLKMQVYURPTVTSQQPRSROPMIDGIPSXRMLQPQNPONNJMLPSWUONSTSQPONSXTQNMIEDGLQVRONRPNONPLPOUUSTTRIJOPLPRVPRVUTQOOKMMNMPPPMRUOPPPKLNVWVTTSRSTSMPRULNTXWSOQMQQRNNRUQWVRTQQJOQZYSMORSSTWSVUVQOTUVRQSRTQNIKTWVSQTVUQJLLUXUKKNUWXWTSTPQPTNOPQNLNMNNSVXV