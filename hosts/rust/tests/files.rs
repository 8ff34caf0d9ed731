//! Reads WAV files as other programs write them.

use practice::files;

/// A file with two stereo frames at 96 kHz, whose format chunk is in the extensible form.
fn extensible(encoding: u16, bits: u16) -> Vec<u8> {
    let fields: [&[u8]; 8] = [
        b"RIFF\x44\0\0\0WAVEfmt \x28\0\0\0",
        b"\xfe\xff\x02\0\x00\x77\x01\0\x00\xdc\x05\0\x04\0",
        &bits.to_le_bytes(),
        b"\x16\0\x10\0\x03\0\0\0",
        &encoding.to_le_bytes(),
        b"\0\0\0\0\x10\0\x80\0\0\xaa\0\x38\x9b\x71",
        b"data\x08\0\0\0",
        b"\0\0\0\x40\0\xc0\0\x80",
    ];
    fields.concat()
}

#[test]
fn sixteen_bit_pcm_is_read_in_the_extensible_form_too() {
    let recording = files::read(&extensible(1, 16), "").unwrap();
    assert_eq!((recording.channels, recording.rate), (2, 96_000));
    assert_eq!(recording.samples, [0.0, 0.5, -0.5, -1.0]);
}

#[test]
fn other_encodings_are_refused() {
    for (encoding, bits) in [(1, 24), (3, 32), (3, 16)] {
        let error = files::read(&extensible(encoding, bits), "").unwrap_err();
        assert_eq!(error.to_string(), "only 16-bit PCM can be read");
    }
}
