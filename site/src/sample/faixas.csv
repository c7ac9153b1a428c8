faixa;até;elegível
Extrema pobreza;109;sim
Pobreza;218;sim
Baixa renda;810,50;não
