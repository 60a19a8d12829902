// The browser's print dialog is behind a port, so that a test can see it being asked for.
pub port Printer {
  print()
}

pub data BrowserPrinter {}

pub BrowserPrinter is Printer {
  fn print(self) { Window.print() }
}
