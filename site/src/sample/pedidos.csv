data;família;nome da família;tipo;pessoa;outra família;renda;nome;nascimento;observação
09/02/2026;H13;;renda;P34;;0;;;A olaria fechou.
16/03/2026;H14;;nascimento;P46;;;Noah Ribeiro;;
20/04/2026;H15;;saída;P42;H16;;;;
20/04/2026;H15;;saída;P43;H16;;;;
20/04/2026;H16;;entrada;P42;H15;;;;Kátia e o filho estão morando com a tia dela.
20/04/2026;H16;;entrada;P43;H15;;;;
04/05/2026;H12;;renda;P32;;1621;;;Foi contratada na padaria.
15/06/2026;H13;;renda;P34;;450;;;Diárias em obras.
01/07/2026;H16;;renda;P42;;300;;;
14/08/2026;H01;;nascimento;P47;;;Helena Silva;;Filha de Ana.
01/10/2026;H01;;saída;P02;H17;;;;Ana alugou um quarto.
01/10/2026;H01;;saída;P47;H17;;;;
05/10/2026;H17;Silva (Ana);entrada;P02;H01;;;;
05/10/2026;H17;;entrada;P47;H01;;;;
05/10/2026;H17;;responsável;P02;;;;;
07/09/2026;H02;;saída;P05;H03;;;;As crianças ficam com a avó.
07/09/2026;H03;;entrada;P05;H02;;;;
21/09/2026;H04;;saída;P11;H05;;;;Tiago foi morar com Camila.
01/10/2026;H06;;renda;P16;;1621;;;Primeiro emprego com carteira assinada.
18/11/2026;H06;;nascimento;P48;;;Cecília Ferreira;;
12/10/2026;H07;;exclusão;P19;;;;;Faleceu em casa.
12/10/2026;H07;;responsável;P20;;;;;
02/11/2026;H09;;saída;P26;H10;;;;Gabriel agora mora com o pai.
02/11/2026;H10;;entrada;P26;H09;;;;
01/12/2026;H10;;saída;P29;H11;;;;
01/12/2026;H11;;entrada;P29;H10;;;;Wesley foi morar com os avós.
10/11/2026;H08;;renda;P22;;350;;;Informada no atendimento.
10/11/2026;H08;;renda;P22;;850;;;Informada na visita domiciliar.
