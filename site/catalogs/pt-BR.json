{
  "deps/extra/data_table/data_table.Say.table_ascending: {column}, ascending": "{column}, crescente",
  "deps/extra/data_table/data_table.Say.table_blank: (blank)": "(em branco)",
  "deps/extra/data_table/data_table.Say.table_clear_filters: Clear filters": "Limpar filtros",
  "deps/extra/data_table/data_table.Say.table_clear_selection: Clear selection": "Limpar seleção",
  "deps/extra/data_table/data_table.Say.table_columns: Columns": "Colunas",
  "deps/extra/data_table/data_table.Say.table_descending: {column}, descending": "{column}, decrescente",
  "deps/extra/data_table/data_table.Say.table_filter: Filter by {column}": "Filtrar por {column}",
  "deps/extra/data_table/data_table.Say.table_filter_in_use: Filter by {column} ({count, number})": "Filtrar por {column} ({count, number})",
  "deps/extra/data_table/data_table.Say.table_loading: Loading…": "Carregando…",
  "deps/extra/data_table/data_table.Say.table_no: No": "Não",
  "deps/extra/data_table/data_table.Say.table_no_matches: No results": "Nenhum resultado",
  "deps/extra/data_table/data_table.Say.table_no_matches_hint: Try other words, or fewer filters.": "Tente outras palavras ou menos filtros.",
  "deps/extra/data_table/data_table.Say.table_no_rows: Nothing here yet": "Nada por aqui ainda",
  "deps/extra/data_table/data_table.Say.table_number: {n, number}": "{n, number}",
  "deps/extra/data_table/data_table.Say.table_page_size: Rows per page": "Linhas por página",
  "deps/extra/data_table/data_table.Say.table_reset: Reset": "Limpar",
  "deps/extra/data_table/data_table.Say.table_resize: Resize {column}": "Redimensionar {column}",
  "deps/extra/data_table/data_table.Say.table_search: Search": "Buscar",
  "deps/extra/data_table/data_table.Say.table_select_all: Select all {total, number}": "Selecionar todas as {total, number}",
  "deps/extra/data_table/data_table.Say.table_select_page: Select all rows shown": "Selecionar as linhas exibidas",
  "deps/extra/data_table/data_table.Say.table_select_row: Select {row}": "Selecionar {row}",
  "deps/extra/data_table/data_table.Say.table_selected: {count, number} of {total, number} selected": "{count, number} de {total, number} selecionadas",
  "deps/extra/data_table/data_table.Say.table_showing: {first, number}–{last, number} of {total, number}": "{first, number}–{last, number} de {total, number}",
  "deps/extra/data_table/data_table.Say.table_sort: Sort by": "Ordenar por",
  "deps/extra/data_table/data_table.Say.table_sort_rank: {column}, sort {rank, number}": "{column}, ordem {rank, number}",
  "deps/extra/data_table/data_table.Say.table_unsorted: Default order": "Ordem padrão",
  "deps/extra/data_table/data_table.Say.table_yes: Yes": "Sim",
  "deps/extra/data_table/pagination.Say.pagination_next: Next page": "Próxima página",
  "deps/extra/data_table/pagination.Say.pagination_number: {page, number}": "{page, number}",
  "deps/extra/data_table/pagination.Say.pagination_page: Page {page, number}": "Página {page, number}",
  "deps/extra/data_table/pagination.Say.pagination_pages: Pages": "Páginas",
  "deps/extra/data_table/pagination.Say.pagination_previous: Previous page": "Página anterior",
  "document: Household Change Requests": "Alterações Cadastrais",
  "site/src/app.Say.not_found: There’s nothing at this address.": "Não há nada neste endereço.",
  "site/src/app.Say.to_queue: Go to the queue": "Ir para a fila",
  "site/src/views/affected.Say.between: {first} to {last}": "{first} a {last}",
  "site/src/views/affected.Say.gains: Gains": "Ganha",
  "site/src/views/affected.Say.heading: {count, plural, one {# household} other {# households}} would gain or lose eligibility:": "{count, plural, one {# família ganharia ou perderia} other {# famílias ganhariam ou perderiam}} a elegibilidade:",
  "site/src/views/affected.Say.loses: Loses": "Perde",
  "site/src/views/affected.Say.nobody: No household would gain or lose eligibility in any month.": "Nenhuma família ganharia ou perderia a elegibilidade em mês algum.",
  "site/src/views/affected.Say.onward: from {first} on": "a partir de {first}",
  "site/src/views/badges.Say.blocked: Blocked": "Bloqueado",
  "site/src/views/badges.Say.changes_band: Changes band": "Muda de faixa",
  "site/src/views/badges.Say.gains: Becomes eligible": "Torna-se elegível",
  "site/src/views/badges.Say.held: On hold": "Em espera",
  "site/src/views/badges.Say.in_month: {shift} in {month}": "{shift} em {month}",
  "site/src/views/badges.Say.loses: Loses eligibility": "Deixa de ser elegível",
  "site/src/views/badges.Say.ready: Ready": "Pronto",
  "site/src/views/badges.Say.stays: Same band": "Mesma faixa",
  "site/src/views/band_form.Say.add: Add a band": "Adicionar faixa",
  "site/src/views/band_form.Say.cancel: Cancel": "Cancelar",
  "site/src/views/band_form.Say.confirm_remove: Remove the set": "Remover o conjunto",
  "site/src/views/band_form.Say.eligible: Eligible": "Elegível",
  "site/src/views/band_form.Say.eligible_of: Band {row} is eligible": "A faixa {row} é elegível",
  "site/src/views/band_form.Say.first_stays: The first set has no start, and can’t be removed.": "O primeiro conjunto não tem início e não pode ser removido.",
  "site/src/views/band_form.Say.limit_of: Limit of band {row}": "Limite da faixa {row}",
  "site/src/views/band_form.Say.name: Name": "Nome",
  "site/src/views/band_form.Say.name_of: Name of band {row}": "Nome da faixa {row}",
  "site/src/views/band_form.Say.no_limit: Every band needs a limit.": "Toda faixa precisa de um limite.",
  "site/src/views/band_form.Say.no_start: The set needs a start.": "O conjunto precisa de uma data de início.",
  "site/src/views/band_form.Say.out_of_date: The bands or the households have just changed. Have another look.": "As faixas ou as famílias acabaram de mudar. Confira de novo.",
  "site/src/views/band_form.Say.preview: With these bands, {count, plural, one {# household} other {# households}} would be eligible today, against {now} now.": "Com estas faixas, {count, plural, =0 {nenhuma família seria elegível} one {# família seria elegível} other {# famílias seriam elegíveis}} hoje, contra {now} agora.",
  "site/src/views/band_form.Say.remove: Remove band {row}": "Remover a faixa {row}",
  "site/src/views/band_form.Say.remove_question: Remove the set from {start, date, long}?": "Remover o conjunto que começa em {start, date, long}?",
  "site/src/views/band_form.Say.remove_set: Remove this set…": "Remover este conjunto…",
  "site/src/views/band_form.Say.same_start: Another set starts on that day.": "Outro conjunto começa nesse dia.",
  "site/src/views/band_form.Say.save: Save bands": "Salvar faixas",
  "site/src/views/band_form.Say.saved: The bands are saved.": "As faixas foram salvas.",
  "site/src/views/band_form.Say.start: Starts on": "Começa em",
  "site/src/views/band_form.Say.up_to: Up to (R$ per person)": "Até (R$ por pessoa)",
  "site/src/views/band_sets.Say.add: Add a set": "Adicionar conjunto",
  "site/src/views/band_sets.Say.change: Edit": "Editar",
  "site/src/views/band_sets.Say.change_set: Edit: {set}": "Editar: {set}",
  "site/src/views/band_sets.Say.download: Download the sets": "Baixar os conjuntos",
  "site/src/views/band_sets.Say.in_force: In force today": "Em vigor hoje",
  "site/src/views/band_sets.Say.new_set: New set": "Novo conjunto",
  "site/src/views/bundle.Say.by_month: Month by month": "Mês a mês",
  "site/src/views/bundle.Say.by_month_hint: Income per person at the end of each month. Green months are eligible.": "Renda por pessoa no fim de cada mês. Nos meses em verde, a família é elegível.",
  "site/src/views/bundle.Say.correct: Correct…": "Corrigir…",
  "site/src/views/bundle.Say.measured: On {day, date, long}: ○ as the registry stands, and ● with this bundle.": "Em {day, date, long}: ○ como está no cadastro e ● com este lote.",
  "site/src/views/bundle.Say.more: More for request {number}": "Mais opções do pedido {number}",
  "site/src/views/bundle.Say.per_person: Income per person": "Renda por pessoa",
  "site/src/views/bundle.Say.requests: What was requested": "O que foi pedido",
  "site/src/views/bundle.Say.send_back: Return only this request…": "Devolver só este pedido…",
  "site/src/views/bundle.Say.who: Who lives where": "Quem mora onde",
  "site/src/views/bundle.Say.who_hint: A person’s income goes with them. The key marks whoever is responsible for the household.": "A renda acompanha a pessoa. A chave marca quem é responsável pela família.",
  "site/src/views/chart.Say.eligible: eligible": "elegíveis",
  "site/src/views/chart.Say.in_band: {band}: {count, plural, one {# household} other {# households}}": "{band}: {count, plural, one {# família} other {# famílias}}",
  "site/src/views/decide.Say.approve: {count, plural, one {Approve} other {Approve all #}}": "{count, plural, one {Aprovar} other {Aprovar os #}}",
  "site/src/views/decide.Say.blocked: Mend what’s in red before approving.": "Resolva o que está em vermelho antes de aprovar.",
  "site/src/views/decide.Say.cancel: Cancel": "Cancelar",
  "site/src/views/decide.Say.confirm_hold: Put on hold": "Pôr em espera",
  "site/src/views/decide.Say.confirm_send_back: Return to the family": "Devolver à família",
  "site/src/views/decide.Say.held: This can’t be approved while it’s on hold.": "Não é possível aprovar enquanto estiver em espera.",
  "site/src/views/decide.Say.hold: Hold for documents": "Aguardar documentos",
  "site/src/views/decide.Say.hold_title: Which documents are needed?": "Quais documentos são necessários?",
  "site/src/views/decide.Say.pending: Nothing changes until you approve.": "Nada muda até você aprovar.",
  "site/src/views/decide.Say.reason: What should the family be told?": "O que deve ser dito à família?",
  "site/src/views/decide.Say.release: Documents received": "Documentos recebidos",
  "site/src/views/decide.Say.send_back: Return": "Devolver",
  "site/src/views/decide.Say.send_back_title: {count, plural, one {Return this request} other {Return these # requests}}": "{count, plural, one {Devolver este pedido} other {Devolver estes # pedidos}}",
  "site/src/views/decisions.Say.actions: Actions": "Ações",
  "site/src/views/decisions.Say.added: Bands added": "Faixas incluídas",
  "site/src/views/decisions.Say.after: After: {set}.": "Depois: {set}.",
  "site/src/views/decisions.Say.approved: Approved": "Aprovado",
  "site/src/views/decisions.Say.before: Before: {set}.": "Antes: {set}.",
  "site/src/views/decisions.Say.changed: Bands changed": "Faixas alteradas",
  "site/src/views/decisions.Say.day: Decided": "Data",
  "site/src/views/decisions.Say.detail: Details": "Detalhes",
  "site/src/views/decisions.Say.empty: Nothing has been decided yet.": "Nada foi decidido ainda.",
  "site/src/views/decisions.Say.held: Put on hold": "Posto em espera",
  "site/src/views/decisions.Say.households: Filed by": "Família solicitante",
  "site/src/views/decisions.Say.namesakes: {one} and {other} have the same name and birthday.": "{one} e {other} têm o mesmo nome e a mesma data de nascimento.",
  "site/src/views/decisions.Say.no_set: no such set": "conjunto inexistente",
  "site/src/views/decisions.Say.office: The office": "O setor",
  "site/src/views/decisions.Say.order: No.": "Nº",
  "site/src/views/decisions.Say.released: Documents received": "Documentos recebidos",
  "site/src/views/decisions.Say.removed: Bands removed": "Faixas removidas",
  "site/src/views/decisions.Say.requests: Requests": "Pedidos",
  "site/src/views/decisions.Say.returned: Returned": "Devolvido",
  "site/src/views/decisions.Say.see: See No. {order}.": "Veja o nº {order}.",
  "site/src/views/decisions.Say.summary: Everything that has been approved, taken back, returned, held or confirmed, and each change to the bands, newest first.": "Tudo o que foi aprovado, anulado, devolvido, posto em espera ou confirmado, e cada alteração das faixas, do mais recente ao mais antigo.",
  "site/src/views/decisions.Say.take_back: Take back…": "Anular…",
  "site/src/views/decisions.Say.take_back_one: Take back… No. {order}": "Anular… Nº {order}",
  "site/src/views/decisions.Say.taken_back: Taken back": "Anulação",
  "site/src/views/decisions.Say.title: Decisions": "Decisões",
  "site/src/views/decisions.Say.told_apart: Different people": "Pessoas diferentes",
  "site/src/views/decisions.Say.verdict: Decision": "Decisão",
  "site/src/views/decisions.Say.was_approved: Approved, then taken back": "Aprovado e depois anulado",
  "site/src/views/filing.Say.blank: “{field}” still needs an answer.": "Falta preencher “{field}”.",
  "site/src/views/filing.Say.born: Date of birth": "Data de nascimento",
  "site/src/views/filing.Say.cancel: Cancel": "Cancelar",
  "site/src/views/filing.Say.choose: Choose…": "Escolha…",
  "site/src/views/filing.Say.code: Person’s code": "Código da pessoa",
  "site/src/views/filing.Say.coming_from: Coming from": "Vem de",
  "site/src/views/filing.Say.correct_title: Correct request {number}": "Corrigir o pedido {number}",
  "site/src/views/filing.Say.date: Date": "Data",
  "site/src/views/filing.Say.file: File request": "Registrar pedido",
  "site/src/views/filing.Say.going_to: Going to": "Vai para",
  "site/src/views/filing.Say.household: Filed by": "Família solicitante",
  "site/src/views/filing.Say.income: Monthly income (R$)": "Renda mensal (R$)",
  "site/src/views/filing.Say.kind: What happened": "O que aconteceu",
  "site/src/views/filing.Say.name: Name": "Nome",
  "site/src/views/filing.Say.new_title: New request": "Novo pedido",
  "site/src/views/filing.Say.note: Note": "Observação",
  "site/src/views/filing.Say.person: Person": "Pessoa",
  "site/src/views/filing.Say.save: Save correction": "Salvar correção",
  "site/src/views/flow.Say.after: {household}, after": "{household}, depois",
  "site/src/views/flow.Say.before: {household}, before": "{household}, antes",
  "site/src/views/flow.Say.enters: New": "Entra",
  "site/src/views/flow.Say.exits: Leaves": "Sai",
  "site/src/views/flow.Say.responsible: Responsible": "Responsável",
  "site/src/views/flow.Say.sum: {total} ÷ {size}": "{total} ÷ {size}",
  "site/src/views/household.Say.changes: Approved changes": "Alterações aprovadas",
  "site/src/views/household.Say.close: Close": "Fechar",
  "site/src/views/household.Say.members: Members on {day, date, long}": "Membros em {day, date, long}",
  "site/src/views/household.Say.no_changes: Nothing has changed since the registry opened.": "Nada mudou desde a abertura do cadastro.",
  "site/src/views/household.Say.per_person: Per person": "Por pessoa",
  "site/src/views/household.Say.responsible: Responsible": "Responsável",
  "site/src/views/household.Say.review: Review them": "Analisar",
  "site/src/views/household.Say.waiting: This household has requests in the queue, which aren’t counted here.": "Esta família tem pedidos na fila, que não contam aqui.",
  "site/src/views/households.Say.band: Band": "Faixa",
  "site/src/views/households.Say.day: On": "Em",
  "site/src/views/households.Say.download: Download": "Baixar",
  "site/src/views/households.Say.eligible: Eligible": "Elegível",
  "site/src/views/households.Say.name: Household": "Família",
  "site/src/views/households.Say.no: No": "Não",
  "site/src/views/households.Say.per_person: Per person": "Por pessoa",
  "site/src/views/households.Say.responsible: Responsible person": "Responsável familiar",
  "site/src/views/households.Say.size: People": "Pessoas",
  "site/src/views/households.Say.summary: {eligible} of {households, plural, one {# household} other {# households}} eligible on {day, date, long}. Requests in the queue aren’t counted.": "Famílias elegíveis em {day, date, long}: {eligible} de {households}. Os pedidos na fila não contam.",
  "site/src/views/households.Say.title: Households": "Famílias",
  "site/src/views/households.Say.total: Income": "Renda",
  "site/src/views/households.Say.yes: Yes": "Sim",
  "site/src/views/layout.Say.app: Household Change Requests": "Alterações Cadastrais",
  "site/src/views/layout.Say.decisions: Decisions": "Decisões",
  "site/src/views/layout.Say.households: Households": "Famílias",
  "site/src/views/layout.Say.months: Months": "Meses",
  "site/src/views/layout.Say.other_language: Português": "English",
  "site/src/views/layout.Say.overtaken: Another tab has saved, so this tab’s unsaved work can’t be kept, and nor can anything more that you do here. Reload the page to go on from what was saved. Until then, you can still download the households and the months.": "Outra aba salvou alterações, então o trabalho não salvo desta aba não pode ser mantido, nem o que mais for feito aqui. Recarregue a página para continuar a partir do que foi salvo. Até lá, ainda é possível baixar as famílias e os meses.",
  "site/src/views/layout.Say.queue: Queue": "Fila",
  "site/src/views/layout.Say.redo: Redo": "Refazer",
  "site/src/views/layout.Say.setup: Setup": "Dados",
  "site/src/views/layout.Say.undo: Undo": "Desfazer",
  "site/src/views/layout.Say.unsaved: This browser couldn’t save your latest work, which will be lost if you close or reload the page. You can still download the households and the months.": "Este navegador não conseguiu salvar seu trabalho mais recente, que será perdido se você fechar ou recarregar a página. Ainda é possível baixar as famílias e os meses.",
  "site/src/views/loader.Say.as_of: The families are as they were on": "As famílias estão como eram em",
  "site/src/views/loader.Say.changed_set: {set}: {count, plural, one {# band} other {# bands}}, to replace the current ones": "{set}: {count, plural, one {# faixa} other {# faixas}}, para substituir as atuais",
  "site/src/views/loader.Say.choose: Choose files": "Escolher arquivos",
  "site/src/views/loader.Say.corrected: {count, plural, one {# was corrected, and is skipped} other {# were corrected, and are skipped}}": "{count, plural, one {# foi corrigido e será ignorado} other {# foram corrigidos e serão ignorados}}",
  "site/src/views/loader.Say.namesake: {first} and {second} have the same name and birthday. If they’re one person, take one row out.": "{first} e {second} têm o mesmo nome e a mesma data de nascimento. Se forem a mesma pessoa, retire uma das linhas.",
  "site/src/views/loader.Say.drop: Drop CSV files of families, requests or bands here.": "Solte aqui arquivos CSV de famílias, pedidos ou faixas.",
  "site/src/views/loader.Say.families: {count, plural, one {# person} other {# people}}, to replace the registry, the queue and the decisions": "{count, plural, one {# pessoa} other {# pessoas}}, para substituir o cadastro, a fila e as decisões",
  "site/src/views/loader.Say.line: Line {line}: {mistake}": "Linha {line}: {mistake}",
  "site/src/views/loader.Say.load: Load": "Carregar",
  "site/src/views/loader.Say.loaded: The files are loaded.": "Os arquivos foram carregados.",
  "site/src/views/loader.Say.more: And {count} more.": "E mais {count}.",
  "site/src/views/loader.Say.new_households: The requests name new households: {names}.": "Os pedidos citam famílias novas: {names}.",
  "site/src/views/loader.Say.new_set: {set}: {count, plural, one {# band} other {# bands}}, as a new set": "{set}: {count, plural, one {# faixa} other {# faixas}}, como novo conjunto",
  "site/src/views/loader.Say.refile: File the returned requests again": "Registrar de novo os pedidos devolvidos",
  "site/src/views/loader.Say.remove: Remove {name}": "Remover {name}",
  "site/src/views/loader.Say.repeats: {count, plural, one {# was filed before, and is skipped} other {# were filed before, and are skipped}}": "{count, plural, one {# já estava registrado e será ignorado} other {# já estavam registrados e serão ignorados}}",
  "site/src/views/loader.Say.requests: {count, plural, one {# request} other {# requests}}, to add to the queue": "{count, plural, =0 {Nenhum pedido} one {# pedido} other {# pedidos}} para incluir na fila",
  "site/src/views/loader.Say.returned: {count, plural, one {# was returned, and is skipped} other {# were returned, and are skipped}}": "{count, plural, one {# foi devolvido e será ignorado} other {# foram devolvidos e serão ignorados}}",
  "site/src/views/loader.Say.same_set: {set}: the same as now": "{set}: igual ao atual",
  "site/src/views/loader.Say.unreadable: {name} couldn’t be read, or is over 5 MB.": "{name} não pôde ser lido ou tem mais de 5 MB.",
  "site/src/views/mistakes.Say.blank: “{column}” is missing.": "Falta “{column}”.",
  "site/src/views/mistakes.Say.born_later: {person} is born after the date that the families are from.": "{person} nasce depois da data de referência das famílias.",
  "site/src/views/mistakes.Say.in_set: In the set from {start, date, long}: {mistake}": "No conjunto que começa em {start, date, long}: {mistake}",
  "site/src/views/mistakes.Say.listed_twice: {person} is listed twice, and nobody can be in two households.": "{person} aparece duas vezes, e ninguém pode estar em duas famílias.",
  "site/src/views/mistakes.Say.no_rows: The file has headings, but no rows.": "O arquivo tem cabeçalhos, mas nenhuma linha.",
  "site/src/views/mistakes.Say.not_csv: This isn’t well-formed CSV. Look for a stray quote, or too many or too few cells.": "O CSV está malformado. Procure aspas soltas ou células a mais ou a menos.",
  "site/src/views/mistakes.Say.other_name: {household} is already the code of “{name}”. Another household needs a code of its own.": "{household} já é o código da família “{name}”. Outra família precisa de um código próprio.",
  "site/src/views/mistakes.Say.second_file: Only one file of this kind can be loaded at a time.": "Só é possível carregar um arquivo deste tipo por vez.",
  "site/src/views/mistakes.Say.second_responsible: {household} already has a responsible person.": "A família {household} já tem responsável.",
  "site/src/views/mistakes.Say.too_young: {person} is under {age}, and can’t be responsible.": "{person} tem menos de {age} anos e não pode ser responsável.",
  "site/src/views/mistakes.Say.unattended: {household} has children, but no responsible person.": "A família {household} tem menores de idade, mas não tem responsável.",
  "site/src/views/mistakes.Say.unknown_file: The headings aren’t those of families, requests or bands. Start from an example file.": "Os cabeçalhos não são de famílias, pedidos nem faixas. Comece por um arquivo de exemplo.",
  "site/src/views/mistakes.Say.unreadable: “{cell}” can’t be read as “{column}”.": "“{cell}” não é um valor válido para “{column}”.",
  "site/src/views/mistakes.Say.unused: This kind of request has no place for “{cell}” as “{column}”. Clear the cell, or use another kind.": "Este tipo de pedido não aceita “{cell}” em “{column}”. Apague a célula ou use outro tipo.",
  "site/src/views/months.Say.after: Per person after": "Por pessoa depois",
  "site/src/views/months.Say.band_after: Band after": "Faixa depois",
  "site/src/views/months.Say.band_before: Band before": "Faixa antes",
  "site/src/views/months.Say.before: Per person before": "Por pessoa antes",
  "site/src/views/months.Say.changes: What changed": "O que mudou",
  "site/src/views/months.Say.code: Code": "Código",
  "site/src/views/months.Say.download: Download": "Baixar",
  "site/src/views/months.Say.earlier: Previous year": "Ano anterior",
  "site/src/views/months.Say.grid: Every household": "Todas as famílias",
  "site/src/views/months.Say.household: Household": "Família",
  "site/src/views/months.Say.later: Next year": "Próximo ano",
  "site/src/views/months.Say.month: Month": "Mês",
  "site/src/views/months.Say.no_changes: No household changed band in this year.": "Nenhuma família mudou de faixa neste ano.",
  "site/src/views/months.Say.outcome: Outcome": "Resultado",
  "site/src/views/months.Say.summary: Each month is judged on its last day, from approved requests alone.": "Cada mês é avaliado no seu último dia, só com os pedidos aprovados.",
  "site/src/views/months.Say.title: Month by month": "Mês a mês",
  "site/src/views/months.Say.why: Why": "Motivo",
  "site/src/views/notices.Say.absent: {household} gave an income for {name}, who isn’t in the registry on {day, date, long}.": "A família {household} informou a renda de {name}, que não está no cadastro em {day, date, long}.",
  "site/src/views/notices.Say.already_registered: that person’s code is already in {household}": "o código dessa pessoa já está na família {household}",
  "site/src/views/notices.Say.awaited: On hold until the family brings: {documents}.": "Em espera até a família trazer: {documents}.",
  "site/src/views/notices.Say.conflict: Requests {first} and {second} give different answers for the same day. Correct or return one of them.": "Os pedidos {first} e {second} dão informações diferentes para o mesmo dia. Corrija ou devolva um deles.",
  "site/src/views/notices.Say.namesake: {name} has the same name and birthday as {code} in {household}, and would be counted twice if they’re one person. If so, return or correct request {number}. Someone who changes household needs a move.": "{name} tem o mesmo nome e a mesma data de nascimento de {code}, da família {household}, e contaria duas vezes se for a mesma pessoa. Nesse caso, devolva ou corrija o pedido {number}. Quem muda de família precisa de uma saída e uma entrada.",
  "site/src/views/notices.Say.file_half: File the other half": "Registrar a outra parte",
  "site/src/views/notices.Say.lives_elsewhere: they would be living in {household} then": "a pessoa estaria na família {household} nessa data",
  "site/src/views/notices.Say.lone_half: {household} hasn’t confirmed {name}’s move. Both halves have to take effect together.": "A família {household} não confirmou a mudança de {name}. A saída e a entrada têm de valer juntas.",
  "site/src/views/notices.Say.misdirected: “{change}” is already approved for {day, date, long}. This bundle would make it fall on another person with the same code: {name}, born {born, date, long}.": "“{change}” já foi aprovado para {day, date, long}. Com este lote, isso passaria a valer para outra pessoa com o mesmo código: {name}, com nascimento em {born, date, long}.",
  "site/src/views/notices.Say.misfit: “{change}” can’t happen on {day, date, long}, because {reason}.": "“{change}” não pode ocorrer em {day, date, long}, porque {reason}.",
  "site/src/views/notices.Say.name_someone: Name a responsible person": "Indicar responsável",
  "site/src/views/notices.Say.nobody_responsible: {household} would have no responsible person. That’s allowed, since it would have no children.": "A família {household} ficaria sem responsável. Isso é permitido, pois não teria menores de idade.",
  "site/src/views/notices.Say.not_registered: they wouldn’t be in the registry then": "a pessoa não estaria no cadastro nessa data",
  "site/src/views/notices.Say.stranger: {household} gave an income for {name}, who lives in {home} on {day, date, long}.": "A família {household} informou a renda de {name}, que mora na família {home} em {day, date, long}.",
  "site/src/views/notices.Say.tell_apart: They’re different people": "São pessoas diferentes",
  "site/src/views/notices.Say.too_early: “{change}” is dated before the registry opened.": "“{change}” tem data anterior à abertura do cadastro.",
  "site/src/views/notices.Say.too_young: they would be under {age}": "a pessoa teria menos de {age} anos",
  "site/src/views/notices.Say.unattended: From {day, date, long}, the children in {household} would have no responsible person.": "A partir de {day, date, long}, os menores da família {household} ficariam sem responsável.",
  "site/src/views/notices.Say.upsets: “{change}” is already approved for {day, date, long}. This bundle would make that impossible, because {reason}.": "“{change}” já foi aprovado para {day, date, long}. Este lote tornaria isso impossível, porque {reason}.",
  "site/src/views/picker.Say.new_household: New household “{name}”": "Nova família “{name}”",
  "site/src/views/picker.Say.no_match: No household matches.": "Nenhuma família encontrada.",
  "site/src/views/queue.Say.all_done: The queue is empty": "A fila está vazia",
  "site/src/views/queue.Say.all_done_hint: File a new request, or load some from a file.": "Registre um novo pedido ou carregue um arquivo.",
  "site/src/views/queue.Say.gain: +{count} eligible": "+{count, plural, one {# elegível} other {# elegíveis}}",
  "site/src/views/queue.Say.lose: −{count} eligible": "−{count, plural, one {# elegível} other {# elegíveis}}",
  "site/src/views/queue.Say.new_request: New request": "Novo pedido",
  "site/src/views/queue.Say.own_files: Load your own families": "Carregue suas famílias",
  "site/src/views/queue.Say.queue: Queue": "Fila",
  "site/src/views/queue.Say.requests: {count, plural, one {# request} other {# requests}}": "{count, plural, one {# pedido} other {# pedidos}}",
  "site/src/views/queue.Say.summary: {requests, plural, one {# request} other {# requests}} in {bundles, plural, one {# bundle} other {# bundles}}": "{requests, plural, =0 {0 pedidos} one {# pedido} other {# pedidos}} em {bundles, plural, =0 {0 lotes} one {# lote} other {# lotes}}",
  "site/src/views/queue.Say.unreadable: What this browser had saved couldn’t be read, or broke a rule, so this is the sample town.": "O que este navegador tinha salvo não pôde ser lido ou violava uma regra, então esta é a cidade de exemplo.",
  "site/src/views/queue.Say.welcome: This is a made-up town. Requests that depend on each other are bundled, so you see their whole effect before approving any.": "Esta é uma cidade fictícia. Pedidos que dependem uns dos outros formam um lote, e você vê todo o efeito antes de aprovar.",
  "site/src/views/receipt.Say.approved: {count, plural, one {# request approved} other {# requests approved}}": "{count, plural, one {# pedido aprovado} other {# pedidos aprovados}}",
  "site/src/views/receipt.Say.decided: Decided on {day, date, long}.": "Decisão de {day, date, long}.",
  "site/src/views/receipt.Say.file_again: File again": "Registrar de novo",
  "site/src/views/receipt.Say.households: The households on {day, date, long}": "As famílias em {day, date, long}",
  "site/src/views/receipt.Say.next: {count, plural, =0 {Back to the queue} other {Next bundle}}": "{count, plural, =0 {Voltar à fila} other {Próximo lote}}",
  "site/src/views/receipt.Say.returned: {count, plural, one {# request returned} other {# requests returned}}": "{count, plural, one {# pedido devolvido} other {# pedidos devolvidos}}",
  "site/src/views/receipt.Say.share: {size, plural, one {# person} other {# people}}, {amount} each": "{size, plural, one {# pessoa} other {# pessoas}}, {amount} por pessoa",
  "site/src/views/receipt.Say.unchanged: No household has changed.": "Nenhuma família foi alterada.",
  "site/src/views/ruler.Say.journey: From {before} to {after}": "De {before} para {after}",
  "site/src/views/ruler.Say.up_to: up to {limit}": "até {limit}",
  "site/src/views/setup.Say.bands: Income bands": "Faixas de renda",
  "site/src/views/setup.Say.bands_hint: A band includes its own limit. Each set is in force until the next starts, so add a set when a decree changes the limits.": "Cada faixa inclui o próprio limite. Cada conjunto vale até o início do seguinte; adicione um quando um decreto mudar os limites.",
  "site/src/views/setup.Say.examples: Example files": "Arquivos de exemplo",
  "site/src/views/setup.Say.examples_hint: The sample town’s files show the columns. A request’s kind is birth, newcomer, move_out, move_in, income, responsible or exit. Bands may also have a column “from”, with their set’s start.": "Os arquivos da cidade de exemplo mostram as colunas. O tipo de um pedido é nascimento, inclusão, saída, entrada, renda, responsável ou exclusão. As faixas podem ter também a coluna “desde”, com o início do conjunto.",
  "site/src/views/setup.Say.files: Load your own files": "Carregue seus arquivos",
  "site/src/views/setup.Say.files_hint: They’re checked before anything changes. Headings may be in English or Portuguese, with commas or semicolons.": "Eles são conferidos antes de qualquer alteração. Os cabeçalhos podem estar em português ou inglês, com vírgulas ou ponto e vírgula.",
  "site/src/views/setup.Say.restore: Restore the sample": "Restaurar o exemplo",
  "site/src/views/setup.Say.restore_detail: It replaces the households, the bands, the queue and the decisions.": "Isso substitui as famílias, as faixas, a fila e as decisões.",
  "site/src/views/setup.Say.restore_question: Restore the sample town?": "Restaurar a cidade de exemplo?",
  "site/src/views/setup.Say.summary: Everything stays in this browser. Use made-up families, and not real ones.": "Tudo fica neste navegador. Use famílias fictícias, e não reais.",
  "site/src/views/setup.Say.title: Setup": "Dados",
  "site/src/views/strips.Say.after: After": "Depois",
  "site/src/views/strips.Say.before: Before": "Antes",
  "site/src/views/take_back.Say.approved: “{change}” is approved for {day, date, long}.": "“{change}” foi aprovado para {day, date, long}.",
  "site/src/views/take_back.Say.cancel: Cancel": "Cancelar",
  "site/src/views/take_back.Say.confirm: Take back the approval": "Anular a aprovação",
  "site/src/views/take_back.Say.namesake: {code} would still be in {household} with the same name and birthday, so one person might be counted twice.": "{code} continuaria na família {household} com o mesmo nome e a mesma data de nascimento, e uma pessoa poderia contar duas vezes.",
  "site/src/views/take_back.Say.effect: Its changes leave the registry, and its requests go back to the queue.": "As alterações saem do cadastro, e os pedidos voltam para a fila.",
  "site/src/views/take_back.Say.first: Take back No. {order} ({requests}) first.": "Anule antes o nº {order} ({requests}).",
  "site/src/views/take_back.Say.misdirected: It would fall on {name}, who would still have that code.": "Isso passaria a valer para {name}, que continuaria com esse código.",
  "site/src/views/take_back.Say.misfit: It would be impossible, because {reason}.": "Isso seria impossível, porque {reason}.",
  "site/src/views/take_back.Say.reason: Why is it being taken back?": "Qual é o motivo da anulação?",
  "site/src/views/take_back.Say.title: Take back approval No. {order}": "Anular a aprovação nº {order}",
  "site/src/views/take_back.Say.unattended: From {day, date, long}, the children in {household} would have no responsible person. First approve one, or take back the change that would leave them without.": "A partir de {day, date, long}, os menores da família {household} ficariam sem responsável. Antes, aprove um responsável ou anule a alteração que os deixaria sem.",
  "site/src/views/timeline.Say.filed: Filed by {household} for {date, date, medium}": "Pedido de {household} para {date, date, short}",
  "site/src/views/timeline.Say.later_date: The two halves give different dates. Both take effect on the later one.": "A saída e a entrada têm datas diferentes. Ambas passam a valer na mais tardia.",
  "site/src/views/timeline.Say.missing_half: Nothing from {household} yet": "Nada da família {household} ainda",
  "site/src/views/words.Say.above_bands: Above the bands": "Acima das faixas",
  "site/src/views/words.Say.address_paper: Proof of address": "Comprovante de residência",
  "site/src/views/words.Say.already_filed: That request is already in the queue.": "Esse pedido já está na fila.",
  "site/src/views/words.Say.already_taken_back: This approval has already been taken back.": "Esta aprovação já foi anulada.",
  "site/src/views/words.Say.answers: {name} becomes responsible for {home}": "{name} passa a ser responsável pela família {home}",
  "site/src/views/words.Say.before_opening: The date is before the registry opened.": "A data é anterior à abertura do cadastro.",
  "site/src/views/words.Say.birth: Birth": "Nascimento",
  "site/src/views/words.Say.birth_paper: Birth certificate": "Certidão de nascimento",
  "site/src/views/words.Say.born: {name} is born into {home}": "{name} nasce na família {home}",
  "site/src/views/words.Say.custody_paper: Custody order": "Termo de guarda",
  "site/src/views/words.Say.death_paper: Death certificate": "Certidão de óbito",
  "site/src/views/words.Say.earns: {name}’s income becomes {income}": "A renda de {name} passa a {income}",
  "site/src/views/words.Say.eligible_band: {name} up to {limit} (eligible)": "{name} até {limit} (elegível)",
  "site/src/views/words.Say.exit: Exit from the registry": "Exclusão do cadastro",
  "site/src/views/words.Say.exits: {name} leaves the registry": "{name} deixa o cadastro",
  "site/src/views/words.Say.first_set: First set": "Primeiro conjunto",
  "site/src/views/words.Say.gap_in_eligibility: If a band is eligible, every poorer band has to be too.": "Se uma faixa é elegível, todas as de renda menor também têm de ser.",
  "site/src/views/words.Say.has_obstacles: Something in the bundle has to be mended first.": "Há uma pendência no lote que precisa ser resolvida antes.",
  "site/src/views/words.Say.identity_paper: Identity document": "Documento de identidade",
  "site/src/views/words.Say.income: Change of income": "Alteração de renda",
  "site/src/views/words.Say.income_paper: Proof of income": "Comprovante de renda",
  "site/src/views/words.Say.joins: {name} joins {home} from outside the registry, with {income} a month": "{name} entra no cadastro pela família {home}, com {income} por mês",
  "site/src/views/words.Say.move_in: Arrival": "Entrada",
  "site/src/views/words.Say.move_out: Departure": "Saída",
  "site/src/views/words.Say.moves: {name} moves from {from} to {to}": "{name} muda-se da família {from} para {to}",
  "site/src/views/words.Say.new_bands: New bands from {start, date, long}": "Novas faixas a partir de {start, date, long}",
  "site/src/views/words.Say.newcomer: New member": "Inclusão de pessoa",
  "site/src/views/words.Say.no_bands: There has to be at least one band.": "É preciso haver pelo menos uma faixa.",
  "site/src/views/words.Say.no_reason: Say why it’s being taken back.": "Informe o motivo da anulação.",
  "site/src/views/words.Say.nobody: No members": "Sem membros",
  "site/src/views/words.Say.not_born_yet: The date of birth is after the request’s date.": "A data de nascimento é posterior à data do pedido.",
  "site/src/views/words.Say.on_hold: The bundle is on hold for documents.": "O lote está aguardando documentos.",
  "site/src/views/words.Say.other_band: {name} up to {limit} (not eligible)": "{name} até {limit} (não elegível)",
  "site/src/views/words.Say.out_of_date: These requests have changed since you opened them. Have another look.": "Estes pedidos mudaram desde que você os abriu. Confira de novo.",
  "site/src/views/words.Say.relied_on: This can’t be taken back, because other approvals rely on it.": "Não é possível anular, porque outras aprovações dependem desta.",
  "site/src/views/words.Say.responsible: New responsible person": "Troca de responsável",
  "site/src/views/words.Say.same_household: A move needs two different households.": "Uma mudança exige duas famílias diferentes.",
  "site/src/views/words.Say.same_limit: Two bands have the same limit.": "Duas faixas têm o mesmo limite.",
  "site/src/views/words.Say.set_from: From {start, date, long}": "A partir de {start, date, long}",
  "site/src/views/words.Say.stale: Another tab has just changed the office. Have another look.": "Outra aba acabou de alterar os dados. Confira de novo.",
  "site/src/views/words.Say.too_old: That date of birth would make them over {age}. Check its year.": "Com essa data de nascimento, a pessoa teria mais de {age} anos. Confira o ano.",
  "site/src/views/words.Say.unknown_household: That household isn’t in the registry.": "Essa família não está no cadastro.",
  "site/src/views/words.Say.unnamed: Every band needs a name.": "Toda faixa precisa de um nome.",
  "site/src/views/words.Say.years: {count, plural, =0 {baby} one {# year} other {# years}}": "{count, plural, =0 {bebê} one {# ano} other {# anos}}",
  "text: (what you haven't saved will be lost)": "(o que não foi salvo será perdido)",
  "text: A change wasn't kept, because its item has been closed, replaced or removed.": "Uma alteração não foi mantida, porque o item foi fechado, substituído ou removido.",
  "text: Cancel": "Cancelar",
  "text: Dismiss": "Dispensar",
  "text: Enter the year in full.": "Informe o ano completo.",
  "text: No matches": "Nenhum resultado",
  "text: Notifications": "Notificações",
  "text: OK": "OK",
  "text: Reload": "Recarregar",
  "text: Something went wrong.": "Algo deu errado.",
  "text: Suggestions": "Sugestões",
  "text: That could be two numbers. Write {whole} or {decimal}.": "Esse número é ambíguo. Escreva {whole} ou {decimal}.",
  "text: This browser is too old for this page, so parts of it may not work.": "Este navegador é antigo demais para esta página, e partes dela podem não funcionar.",
  "text: This isn't valid.": "Este valor não é válido.",
  "text: This page changed before you could answer “{text}”": "A página mudou antes de você responder “{text}”",
  "text: This page did not load fully.": "A página não carregou por completo.",
  "text: This page has changed, and your text may not have been saved. You had typed: “{text}”": "A página mudou, e seu texto pode não ter sido salvo. Você tinha digitado: “{text}”",
  "text: Your changes couldn't be saved on this device.": "Não foi possível salvar suas alterações neste dispositivo."
}
