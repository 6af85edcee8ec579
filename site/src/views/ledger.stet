// Where all the ink is. Each figure is counted by itself, so a reader can check the sum.
import ../ink { Tally }
import ../press { Stock }

pub view Ledger(stock: Stock) {
  <dl class="ledger" aria-label="Units of ink">
    <Figure name="Dabbed on" tally={stock.dabbed}/>
    <Figure name="Rollers" tally={stock.rollers}/>
    <Figure name="Plate" tally={stock.plate}/>
    <Figure name="Sheets" tally={stock.sheets}/>
    <Figure name="Rag" tally={stock.rag}/>
  </dl>
}

view Figure(name: Str, tally: Tally) {
  <div><dt>{name}</dt><dd>{tally.total().with_commas()}</dd></div>
}
