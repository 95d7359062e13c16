deck QH AS..7S
choose a 1..all-1
turnover a
choose b a+1..all
turnover b
reveal firstdown QH
