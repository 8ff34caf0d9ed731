//! Runs the built command on the demo's files.

mod common;

use common::{seconds, SECOND};
use practice::files;
use std::os::unix::fs::symlink;
use std::path::{Path, PathBuf};
use std::{fs, io::Write, process::Command};
use stet_encore::Wish;

fn command(folder: &Path, line: &str) -> Command {
    let mut command = Command::new(env!("CARGO_BIN_EXE_practice"));
    command.current_dir(folder).args(line.split(' '));
    command
}

/// Returns what the command printed, or its complaint if it failed.
fn run(folder: &Path, line: &str) -> Result<String, String> {
    let output = command(folder, line).output().unwrap();
    match output.status.code() {
        Some(0) => Ok(String::from_utf8(output.stdout).unwrap()),
        Some(1) => Err(String::from_utf8(output.stderr).unwrap()),
        _ => panic!("{output:?}"),
    }
}

/// Writes the demo's files to a folder of their own.
fn demo_folder(name: &str) -> PathBuf {
    let name = format!("{}-{name}", std::process::id());
    let folder = Path::new(env!("CARGO_TARGET_TMPDIR")).join(name);
    fs::create_dir_all(&folder).unwrap();
    run(&folder, "demo a.wav a.marks").unwrap();
    folder
}

#[test]
fn the_demo_is_stretched_from_file_to_file() {
    let folder = demo_folder("plain");
    let read = |name| fs::read(folder.join(name)).unwrap();
    let stretch = |times: &str| run(&folder, &format!("stretch a.wav a.marks {times} b.wav"));

    assert_eq!(stretch("180 2").unwrap(), "3:00  end\n");
    assert!(read("b.wav") == read("a.wav"));

    assert!(stretch("480 6").unwrap().ends_with("7:57  end\n"));
    let [short, long] =
        ["a.wav", "b.wav"].map(|name| files::read(&read(name), "").unwrap().samples);
    let five_seconds = 5 * SECOND * 2;
    assert_eq!(long.len() / (SECOND * 2), 477);
    assert!(long.starts_with(&short[..five_seconds]));
    assert!(long.ends_with(&short[short.len() - five_seconds..]));

    assert!(stretch("1 1").unwrap_err().starts_with("the nearest length is "));
    for wish in ["1 1", "185 1", "200 0", "333.3 0", "480 0"] {
        let complaint = stretch(wish).unwrap_err();
        let nearest = complaint.split(' ').find(|word| word.parse::<f64>().is_ok());
        let nearest = nearest.unwrap_or_else(|| panic!("no length to ask for in {complaint:?}"));
        stretch(&format!("{nearest} 0")).unwrap();
    }
    assert_eq!(stretch("-1 1").unwrap_err(), "\"-1\" isn't a usable time in seconds\n");
    assert_eq!(stretch("90000 1").unwrap_err(), "that's too much for a WAV file\n");

    fs::write(folder.join("a.marks"), "9 phrase\n8\n").unwrap();
    assert_eq!(stretch("480 6").unwrap_err(), "beat 1 isn't later than the one before it\n");
    fs::write(folder.join("a.wav"), &read("a.wav")[..1_000]).unwrap();
    assert_eq!(stretch("480 6").unwrap_err(), "that isn't a whole WAV file\n");
    fs::remove_dir_all(folder).unwrap();
}

#[test]
fn options_shape_the_route() {
    let folder = demo_folder("options");
    let stretch = |rest: &str| run(&folder, &format!("stretch a.wav a.marks {rest}"));

    let usual = "2:48  beat 508 to beat 60, difference 0.31\n\
                 5:16  beat 508 to beat 60, difference 0.31\n7:57  end\n";
    assert_eq!(stretch("480 6 b.wav").unwrap(), usual);
    assert_eq!(stretch("480 6 b.wav --most-plays 3 --most-splices 2").unwrap(), usual);

    let banned = stretch("480 6 b.wav --ban 508:60 --ban 442:58").unwrap();
    assert!(!banned.contains("508 to beat 60") && !banned.contains("442 to beat 58"));
    assert_eq!(
        stretch("350 3 b.wav --approve 528:16 --max-difference 0").unwrap(),
        "2:55  beat 528 to beat 16, difference 1.58\n5:50  end\n"
    );

    for (options, nearest) in [
        ("--most-splices 1", "5:28, or 328.984739"),
        ("--most-splices 1 --most-splices 9", "5:28, or 328.984739"),
        ("--most-plays 1", "3:00, or 180.813673"),
        ("--max-difference 0.1", "3:00, or 180.813673"),
    ] {
        let complaint = stretch(&format!("350 3 b.wav {options}")).unwrap_err();
        assert_eq!(complaint, format!("the nearest length is {nearest} seconds\n"));
        stretch(&format!("{} 0 b.wav {options}", &nearest[9..])).unwrap();
    }
    fs::remove_dir_all(folder).unwrap();
}

#[test]
fn a_tune_is_shortened_within_one_play_and_stretched_around_a_ban() {
    let folder = demo_folder("lines");
    for (rest, bytes, lines) in [
        (
            "120 6 b.wav --most-plays 1",
            20_687_820,
            "1:00  beat 180 to beat 372, difference 0.33\n1:57  end\n",
        ),
        (
            "480 6 b.wav --ban 508:60",
            84_282_556,
            "2:27  beat 442 to beat 58, difference 0.26\n\
             3:53  beat 318 to beat 190, difference 0.19\n\
             5:16  beat 442 to beat 58, difference 0.26\n7:57  end\n",
        ),
    ] {
        assert_eq!(run(&folder, &format!("stretch a.wav a.marks {rest}")).unwrap(), lines);
        assert_eq!(fs::metadata(folder.join("b.wav")).unwrap().len(), bytes);
    }
    fs::remove_dir_all(folder).unwrap();
}

#[test]
fn the_stricter_of_two_limits_holds_and_a_refusal_leaves_the_output_alone() {
    let folder = demo_folder("twice");
    fs::write(folder.join("b.wav"), "last week's tune").unwrap();
    for options in [
        "--most-plays 1 --most-plays 9",
        "--most-plays 9 --most-plays 1",
        "--max-difference 0.1 --max-difference 2",
        "--max-difference 2 --max-difference 0.1",
    ] {
        let answer = run(&folder, &format!("stretch a.wav a.marks 350 3 b.wav {options}"));
        assert_eq!(answer.unwrap_err(), "the nearest length is 3:00, or 180.813673 seconds\n");
        assert_eq!(fs::read(folder.join("b.wav")).unwrap(), b"last week's tune");
    }
    fs::remove_dir_all(folder).unwrap();
}

#[test]
fn marks_may_be_loosely_spaced_but_have_to_be_whole_frames() {
    let folder = demo_folder("marks");
    let read = |name| fs::read(folder.join(name)).unwrap();
    let stretch = |marks, out| run(&folder, &format!("stretch a.wav {marks} 480 6 {out}"));
    let marks = String::from_utf8(read("a.marks")).unwrap();

    let loose: String = marks.lines().map(|line| format!("  {line} \r\n\r\n")).collect();
    fs::write(folder.join("loose.marks"), &loose).unwrap();
    assert_eq!(stretch("loose.marks", "c.wav").unwrap(), stretch("a.marks", "b.wav").unwrap());
    assert!(read("c.wav") == read("b.wav"));

    for rest in [marks, loose] {
        fs::write(folder.join("bad.marks"), format!("1.5\n{rest}")).unwrap();
        assert_eq!(stretch("bad.marks", "d.wav").unwrap_err(), "\"1.5\" isn't a mark\n");
        assert!(!folder.join("d.wav").exists());
    }
    fs::remove_dir_all(folder).unwrap();
}

#[test]
fn a_crossfade_changes_the_sound_and_not_what_is_printed() {
    let folder = demo_folder("crossfade");
    let read = |name| fs::read(folder.join(name)).unwrap();
    let stretch = |rest: &str| run(&folder, &format!("stretch a.wav a.marks 480 6 {rest}"));
    let marks = String::from_utf8(read("a.marks")).unwrap();
    let recording = files::read(&read("a.wav"), &marks).unwrap();
    let tune = recording.analyze().unwrap();
    let usual = stretch("b.wav").unwrap();

    for (options, frames) in [
        ("--crossfade 0.5", 22_050),
        ("--crossfade 1 --crossfade 0.5", 22_050),
        ("--crossfade 0.49999 --crossfade 1.5", 22_050),
        ("--crossfade 1.00001", 44_100),
        ("--crossfade 0", 0),
    ] {
        assert_eq!(stretch(&format!("b.wav {options}")).unwrap(), usual);

        let route = tune.plan(&Wish { crossfade: Some(frames), ..seconds(480, 6) }).unwrap();
        let mut expected = files::wav_header(&recording, 21_042_571).unwrap();
        recording.play(&route, |buffer| expected.write_all(&files::wav_data(buffer))).unwrap();
        assert!(read("b.wav") == expected, "{options}");
    }
    fs::remove_dir_all(folder).unwrap();
}

#[test]
fn a_bad_setting_is_explained_and_nothing_is_written() {
    let folder = demo_folder("bad");
    for (options, why) in [
        ("--most-plays 0", "most plays is 0, but"),
        ("--ban 544:60", "the ban on 544 to 60 names beat 544, which is in no phrase"),
        ("--approve 48:48", "the approval of 48 to 48 lands on the beat that it leaves"),
        ("--approve 508:61", "the approval of 508 to 61 would break the count"),
        ("--approve 532:20", "the approval of 532 to 20 would break a phrase"),
        ("--approve 8:536", "the approval of 8 to 536 would break the opening or the ending"),
        ("--approve 541:13", "the approval of 541 to 13 lacks a bar"),
        ("--ban 508", "\"508\" isn't a usable value for --ban"),
        ("--most-splices -1", "\"-1\" isn't a usable value for --most-splices"),
        ("--max-difference NaN", "\"NaN\" isn't a usable value for --max-difference"),
        ("--crossfade 1.5", "the crossfade is 66150 frames, but may be at most a second"),
        ("--crossfade 1.00002", "the crossfade is 44101 frames, but may be at most a second"),
        ("--crossfade -1", "\"-1\" isn't a usable time in seconds"),
        ("--crossfade soft", "\"soft\" isn't a usable time in seconds"),
        ("--crossfade 0.5 --crossfade NaN", "\"NaN\" isn't a usable time in seconds"),
        ("--most-plays", "usage: "),
        ("--most-play 3", "usage: "),
    ] {
        let line = format!("stretch a.wav a.marks 180 2 b.wav {options}");
        let complaint = run(&folder, &line).unwrap_err();
        assert!(complaint.starts_with(why), "{complaint}");
        assert!(!folder.join("b.wav").exists());
    }
    fs::remove_dir_all(folder).unwrap();
}

#[test]
fn sound_that_is_piped_on_has_no_printed_lines_in_it() {
    let folder = demo_folder("pipe");
    let lines = run(&folder, "stretch a.wav a.marks 480 6 b.wav").unwrap();
    let piped = command(&folder, "stretch a.wav a.marks 480 6 /dev/stdout").output().unwrap();
    assert_eq!(piped.stdout.len(), 84_170_328);
    assert!(piped.status.success() && piped.stdout == fs::read(folder.join("b.wav")).unwrap());
    assert_eq!(piped.stderr, lines.as_bytes());
    fs::remove_dir_all(folder).unwrap();
}

#[test]
fn neither_input_is_changed_under_any_name() {
    let folder = demo_folder("names");
    let inputs = || ["a.wav", "a.marks"].map(|name| fs::read(folder.join(name)).unwrap());
    let before = inputs();
    symlink(".", folder.join("here")).unwrap();

    for (input, what) in [("a.wav", "the recording"), ("a.marks", "the marks")] {
        let path = folder.join(input);
        let (soft, hard) = (format!("{input}.soft"), format!("{input}.hard"));
        symlink(input, folder.join(&soft)).unwrap();
        fs::hard_link(&path, folder.join(&hard)).unwrap();

        let refuse = |command: &mut Command, why: String| {
            let output = command.output().unwrap();
            assert!(inputs() == before, "{command:?} changed {what}");
            assert_eq!(output.status.code(), Some(1));
            assert_eq!(String::from_utf8(output.stderr).unwrap(), why);
        };
        let lost =
            |out: &str| format!("{out} is {what}, which would be lost, so name another output\n");
        let (dotted, linked) = (format!("./{input}"), format!("here/{input}"));
        for name in [input, &dotted, &linked, &soft, &hard] {
            refuse(
                &mut command(&folder, &format!("stretch a.wav a.marks 480 6 {name}")),
                lost(name),
            );
            let inputs = "a.wav a.marks".replace(input, name);
            refuse(&mut command(&folder, &format!("stretch {inputs} 480 6 {input}")), lost(input));
        }
        let absolute = path.to_str().unwrap();
        refuse(command(&folder, "stretch a.wav a.marks 480 6").arg(absolute), lost(absolute));

        // Standard output can be sent to an input too, with the sound or with the printed lines.
        let spoiled = format!("standard output would spoil {what}, so send it elsewhere\n");
        for (out, why) in [("/dev/stdout", lost("/dev/stdout")), ("b.wav", spoiled)] {
            let appended = fs::File::options().append(true).open(&path).unwrap();
            let line = format!("stretch a.wav a.marks 480 6 {out}");
            refuse(command(&folder, &line).stdout(appended), why);
        }

        let appended = fs::File::options().append(true).open(&path).unwrap();
        let line = "stretch a.wav a.marks 480 6 b.wav --most-plays 0";
        assert_eq!(command(&folder, line).stderr(appended).status().unwrap().code(), Some(1));
        assert!(inputs() == before, "a complaint changed {what}");
    }
    assert!(!folder.join("b.wav").exists());

    fs::copy(folder.join("a.wav"), folder.join("b.wav")).unwrap();
    run(&folder, "stretch a.wav a.marks 480 6 b.wav").unwrap();
    assert_eq!(fs::metadata(folder.join("b.wav")).unwrap().len(), 84_170_328);
    fs::remove_dir_all(folder).unwrap();
}

#[test]
fn the_sound_is_the_same_however_standard_output_leads_to_it() {
    let folder = demo_folder("streams");
    let read = |name| fs::read(folder.join(name)).unwrap();
    let lines = run(&folder, "stretch a.wav a.marks 480 6 b.wav").unwrap();

    for (out, is_error_there_too) in
        [("/dev/stdout", false), ("/dev/fd/1", false), ("c.wav", false), ("/dev/stdout", true)]
    {
        let file = fs::File::create(folder.join("c.wav")).unwrap();
        let mut command = command(&folder, &format!("stretch a.wav a.marks 480 6 {out}"));
        if is_error_there_too {
            command.stderr(file.try_clone().unwrap());
        }
        let output = command.stdout(file).output().unwrap();
        assert!(output.status.success() && read("c.wav") == read("b.wav"), "{out} was spoiled");
        assert!(is_error_there_too || output.stderr == lines.as_bytes());
    }
    fs::remove_dir_all(folder).unwrap();
}
