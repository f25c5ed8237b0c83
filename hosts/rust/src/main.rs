//! A small stand-in for the printer's program, which writes each label as a line of text.

use std::error::Error;
use std::fmt::Display;
use std::io::{self, BufWriter, Write};
use std::process::ExitCode;

use stet_patchlabels::{plan_site, sites, stet};

const USAGE: &str = "usage: print-labels CAMPUS [SITE WIDTH]";

fn main() -> ExitCode {
    run().unwrap_or_else(|error| {
        report(error);
        ExitCode::from(2)
    })
}

fn run() -> Result<ExitCode, Box<dyn Error>> {
    let args: Vec<String> = std::env::args_os()
        .skip(1)
        .map(|arg| arg.into_string().map_err(|_| "arguments have to be UTF-8"))
        .collect::<Result<_, _>>()?;

    match args.as_slice() {
        [campus] => stet::block_on(list_sites(campus)),
        [campus, site, width] => stet::block_on(print_labels(campus, site, width)),
        _ => Err(USAGE.into()),
    }
}

/// Writes a line to standard error. If that fails, the exit code is all that's left to tell with.
fn report(message: impl Display) {
    let _ = writeln!(io::stderr(), "{message}");
}

async fn list_sites(campus: &str) -> Result<ExitCode, Box<dyn Error>> {
    for site in sites(campus).await? {
        writeln!(io::stdout(), "{site}")?;
    }

    Ok(ExitCode::SUCCESS)
}

/// Prints the site's labels, and reports its problems on standard error. Exits with 1 if it has any.
async fn print_labels(campus: &str, site: &str, width: &str) -> Result<ExitCode, Box<dyn Error>> {
    let width = width
        .parse()
        .map_err(|_| "WIDTH has to be a whole number")?;
    let plan = plan_site(campus, site, width).await?;

    let mut printer = BufWriter::new(io::stdout().lock());
    for run in &plan.runs {
        writeln!(printer, "{}\n{}", run.first.text, run.last.text)?;
    }
    printer.flush()?;

    for problem in &plan.problems {
        report(problem);
    }

    Ok(ExitCode::from(if plan.problems.is_empty() { 0 } else { 1 }))
}
