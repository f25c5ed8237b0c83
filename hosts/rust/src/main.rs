//! A small stand-in for the printer's program, which writes each label as text.

use std::error::Error;
use std::fmt::Display;
use std::io::{self, BufWriter, Write};
use std::process::ExitCode;

use stet_patchlabels::{
    plan_plugs, plan_plugs_in_capitals, plan_site, plan_site_in_capitals, sites, stet, Problem,
};

const USAGE: &str = "usage: print-labels [--capitals] CAMPUS [SITE WIDTH [LINES [RACK]]]";

fn main() -> ExitCode {
    run().unwrap_or_else(|error| {
        report(error);
        ExitCode::from(2)
    })
}

fn run() -> Result<ExitCode, Box<dyn Error>> {
    let args: Vec<String> = std::env::args_os()
        .skip(1)
        .map(|arg| arg.into_string().map_err(|_| "arguments have to be UTF-8"))
        .collect::<Result<_, _>>()?;

    let capitals = args.first().is_some_and(|arg| arg == "--capitals");
    match &args[usize::from(capitals)..] {
        [campus] => stet::block_on(list_sites(campus)),
        [campus, site, width] => stet::block_on(print_labels(campus, site, width, capitals)),
        [campus, site, width, lines] => {
            stet::block_on(print_plugs(campus, site, width, lines, None, capitals))
        }
        [campus, site, width, lines, rack] => stet::block_on(print_plugs(
            campus,
            site,
            width,
            lines,
            Some(rack),
            capitals,
        )),
        _ => Err(USAGE.into()),
    }
}

/// Writes a line to standard error. If that fails, the exit code is all that's left to tell with.
fn report(message: impl Display) {
    let _ = writeln!(io::stderr(), "{message}");
}

async fn list_sites(campus: &str) -> Result<ExitCode, Box<dyn Error>> {
    for site in sites(campus).await? {
        writeln!(io::stdout(), "{site}")?;
    }

    Ok(ExitCode::SUCCESS)
}

/// Prints the site's run labels, one to a line, and reports its problems.
async fn print_labels(
    campus: &str,
    site: &str,
    width: &str,
    capitals: bool,
) -> Result<ExitCode, Box<dyn Error>> {
    let width = number("WIDTH", width)?;
    let plan = if capitals {
        plan_site_in_capitals(campus, site, width).await?
    } else {
        plan_site(campus, site, width).await?
    };

    let mut printer = BufWriter::new(io::stdout().lock());
    for run in &plan.runs {
        writeln!(printer, "{}\n{}", run.first.text, run.last.text)?;
    }
    printer.flush()?;

    Ok(report_problems(&plan.problems))
}

/// Prints the lines of each plug label and then an empty line, and reports the problems.
async fn print_plugs(
    campus: &str,
    site: &str,
    width: &str,
    lines: &str,
    rack: Option<&str>,
    capitals: bool,
) -> Result<ExitCode, Box<dyn Error>> {
    let (width, lines) = (number("WIDTH", width)?, number("LINES", lines)?);
    let plan = if capitals {
        plan_plugs_in_capitals(campus, site, width, lines, rack).await?
    } else {
        plan_plugs(campus, site, width, lines, rack).await?
    };

    let mut printer = BufWriter::new(io::stdout().lock());
    for pair in &plan.pairs {
        for label in [&pair.first, &pair.last] {
            writeln!(printer, "{}\n", label.lines.join("\n"))?;
        }
    }
    printer.flush()?;

    Ok(report_problems(&plan.problems))
}

fn number(name: &str, arg: &str) -> Result<i64, String> {
    arg.parse()
        .map_err(|_| format!("{name} has to be a whole number"))
}

/// Writes the problems to standard error. The exit code is 1 if there are any.
fn report_problems(problems: &[Problem]) -> ExitCode {
    for problem in problems {
        report(problem);
    }

    ExitCode::from(if problems.is_empty() { 0 } else { 1 })
}
