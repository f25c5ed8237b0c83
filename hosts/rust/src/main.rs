//! A small stand-in for the printer's program, which writes each label as a line of text.

use std::error::Error;
use std::io::{self, BufWriter, Write};
use std::process::ExitCode;

use stet_patchlabels::{plan_site, sites, stet};

const USAGE: &str = "usage: print-labels CAMPUS [SITE WIDTH]";

fn main() -> ExitCode {
    let args: Vec<String> = std::env::args().skip(1).collect();
    let outcome = match args.as_slice() {
        [campus] => stet::block_on(list_sites(campus)),
        [campus, site, width] => stet::block_on(print_labels(campus, site, width)),
        _ => Err(USAGE.into()),
    };

    outcome.unwrap_or_else(|error| {
        eprintln!("{error}");
        ExitCode::from(2)
    })
}

async fn list_sites(campus: &str) -> Result<ExitCode, Box<dyn Error>> {
    for site in sites(campus).await? {
        writeln!(io::stdout(), "{site}")?;
    }

    Ok(ExitCode::SUCCESS)
}

/// Prints the site's labels, and reports its problems on standard error. Exits with 1 if it has any.
async fn print_labels(campus: &str, site: &str, width: &str) -> Result<ExitCode, Box<dyn Error>> {
    let width = width
        .parse()
        .map_err(|_| "WIDTH has to be a whole number")?;
    let plan = plan_site(campus, site, width).await?;

    let mut printer = BufWriter::new(io::stdout().lock());
    for run in &plan.runs {
        writeln!(printer, "{}\n{}", run.first.text, run.last.text)?;
    }
    printer.flush()?;

    for problem in &plan.problems {
        eprintln!("{problem}");
    }

    Ok(ExitCode::from(if plan.problems.is_empty() { 0 } else { 1 }))
}
