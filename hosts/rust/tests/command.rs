//! Runs the built command on the demo's files.

use practice::files;
use std::{fs, path::Path, process::Command};

/// Returns what the command printed, or its complaint if it failed.
fn run(folder: &Path, line: &str) -> Result<String, String> {
    let mut command = Command::new(env!("CARGO_BIN_EXE_practice"));
    let output = command.current_dir(folder).args(line.split(' ')).output().unwrap();
    match output.status.code() {
        Some(0) => Ok(String::from_utf8(output.stdout).unwrap()),
        Some(1) => Err(String::from_utf8(output.stderr).unwrap()),
        _ => panic!("{output:?}"),
    }
}

#[test]
fn the_demo_is_stretched_from_file_to_file() {
    let folder = Path::new(env!("CARGO_TARGET_TMPDIR")).join(std::process::id().to_string());
    fs::create_dir_all(&folder).unwrap();
    run(&folder, "demo a.wav a.marks").unwrap();
    let read = |name| fs::read(folder.join(name)).unwrap();
    let stretch = |times: &str| run(&folder, &format!("stretch a.wav a.marks {times} b.wav"));

    assert_eq!(stretch("180 2").unwrap(), "3:00  end\n");
    assert!(read("b.wav") == read("a.wav"));

    assert!(stretch("480 6").unwrap().ends_with("7:57  end\n"));
    let [short, long] =
        ["a.wav", "b.wav"].map(|name| files::read(&read(name), "").unwrap().samples);
    let five_seconds = 5 * 44_100 * 2;
    assert_eq!(long.len() / (44_100 * 2), 477);
    assert!(long.starts_with(&short[..five_seconds]));
    assert!(long.ends_with(&short[short.len() - five_seconds..]));

    assert!(stretch("1 1").unwrap_err().starts_with("the nearest length is "));
    for wish in ["1 1", "185 1", "200 0", "333.3 0", "480 0"] {
        let complaint = stretch(wish).unwrap_err();
        let nearest = complaint.split(' ').find(|word| word.parse::<f64>().is_ok());
        let nearest = nearest.unwrap_or_else(|| panic!("no length to ask for in {complaint:?}"));
        stretch(&format!("{nearest} 0")).unwrap();
    }
    assert_eq!(stretch("-1 1").unwrap_err(), "\"-1\" isn't a usable time in seconds\n");
    assert_eq!(stretch("90000 1").unwrap_err(), "that's too much for a WAV file\n");

    fs::write(folder.join("a.marks"), "9 phrase\n8\n").unwrap();
    assert_eq!(stretch("480 6").unwrap_err(), "beat 1 isn't later than the one before it\n");
    fs::write(folder.join("a.wav"), &read("a.wav")[..1_000]).unwrap();
    assert_eq!(stretch("480 6").unwrap_err(), "that isn't a whole WAV file\n");
    fs::remove_dir_all(folder).unwrap();
}
