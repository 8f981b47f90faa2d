P5 40 40 255
MMJKPRMIMSRNHHNPRLKOVUPMPORTWROOQKIHILMRQOMOVTLCJSVQKLRTQKLQTSOOPOQPSPRORORLMOTUUSPOTROGOUZTQMONMKNSTTNPLMLNOMNNQRTQPQRUVSSNRQPLNRXWQJKOQQOTPUSXSROMKIORUWVWQRPSTOPHMPTSVVYVTIJJNQPTNTTWURQONKMQRSRWRQLPRONJMPQPSPQKMHNMPPLOLTVVURSQNMNSPRMQPRNMMLMLONPNQNOIKINMPQOOORSRRNPONIKPPOMORTQNLOMNJLMNNMKHKNPPRSOPPRMMNPRQMJKNOPNPPSRTNOKKHLLOLONNJNOSQTTTNNMNQSURMILOOMQVUXVWPQKJGKGNNXRQKPPRNPMOKNLLMQSQOMMKJMSXTWYYUSMIJJGLMUONFIJMKKJIGJMLLKNLLLKJGJOSTSUURUNIGFHLPVSSMNKNKNKNJLLMONOKNMKGFIMNPQVUQROMHGHJIMPSOQNPNROLKLQQQNNNPNOLIGKMQNRQMOQRLJGHHLRWYXTRPVWVTQSRRQOOMJPNNJMRTQUPPMMPOOFKGIKRVWRPSYYSPQURNJJOOMRSPILSVPRMRRPPORKQNLHMSRMGMV][VVSPJLLONNTVPIIPRNQROSNLJQOROLIHMOKHKUYXTUSPJJKMMQUVMIJQRQTVOVRLJQSPPOLGKLLGHORWUUNIFMMNNSUSMLNSOOTXNPMHJLPJMORNOMKJJRRTQONIJKNONSPOIKOSSUVVOONJJJNJLPSRSSNMJQRUTPOKJMNSPQMLMKMNQTQUOKLKMMOLLOPTTSMMOUUTSSTRNNMTRPJKMKHJOUPQPNNONMOPPMKLQVVTQSSRQSQRMSNTOQLNPONOQPLOQONSRRMONLHHPUXRQQPNJMMNNOPSTSNOPPRSTNNPNOPSPMIMMNMKORVPLLPOJEHHONQONOJKNRTSURTVOOMPPQKOLQPQRRTPMMNMLELINGNPSKGFNTXWUTVZNONPOLKONQSTPOORONMKNHNKPKNQNNEEIPTTSVY]PKJLMKKPTSQPQUSVPPNOQOOJMKOQPPJJIKPRSTTSOLNNLIKORQOMLRQOHLOTPOIKMOLKMSROMIMMSPRPOORNJMLQRTNJIPPKHOX\WRMNNQONPQTSSKKKQQPLPRWUQQNPOTPJDGHCFLSWUQKPRVQRQSUWXRTSUQQRQTXXSOKJKOOHGFJEKLRRSSOTWWVSRPRWYTRQTTTSROPSRNNLMMMGIIOJNKLJJLLUWVRQOPSZYUTSQOORUPOOMPOPMKJEKLQMOMMLKNRYUQMOQOOQPPMOMQTTRLKKNTVTSOOGKLONNOPONKNSPMHPRRNONSPSNPPSSMKJOSUQPIMGKHJIGJJNRSSPLFGKPPMMMQNOPTUSPJGJRVZRSJOJLIHFFJNOOKLNPJKKOONSRTQOPMQNQHFIORYVVOMJKNIGDKNPOMQRRLKMORRUNOLLQNWPMGGJOQWSWQPJKOLMJQTTPJMSWTNOTXSPKQQPONSRMKMMRRXRTPPNMURSORVVXSRRRSLORWSKIOQQQRTTORQPONRLNINONRQSOOTRUQQQSVPNNOJCEJMORTQS