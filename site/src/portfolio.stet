// The records that are open, and what follows from them.
import ./rules/countries { in_order }
import ./rules/docket
import ./rules/family { all_filings, clients_of, families_of }

pub live rows = docket.read_docket(docket.sample) catch _ { panic("the sample is tested") }
pub live today = docket.sample_date
pub live families = families_of(@rows)
pub live filings = all_filings(@families)
pub live country_codes = in_order(@filings.map(filing => filing.number.country))
pub live clients = clients_of(@filings)
