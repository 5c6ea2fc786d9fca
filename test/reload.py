#!/usr/bin/env python3
"""Changes the built server's policy with real signals and files, around uploads of 144 MB."""
import json, os, subprocess
from helpers import CUT, MIB, Upload, digest_of, run_cases, sample, serving

ONLY_CMYK = "REJECTED color the color space is sRGB, but the site takes CMYK"
TOO_SMALL = "REJECTED dimensions the image is 6000x4000, but each side must be 5000 to 100000 pixels"
TOO_DEEP = "REJECTED depth the image has 16 bits per channel, but the site takes 8"

DUNE = sample("dune.plate")
DIGEST = digest_of(DUNE)
CMYK = sample("print.plate", color="CMYK", width=1_000, height=1_000)

# Every server here has this much, which is less than some of the policy files.
os.environ["STET_MEMORY"] = "300M"


def change_only_at_the_signal():
    with serving({}) as server:
        assert Upload("print", CMYK).finish().startswith("REJECTED color ")
        server.policy_file.write_text('{"color_spaces": ["CMYK"]}')
        assert Upload("print", CMYK).finish().startswith("REJECTED color ")
        assert server.signal_reload() == "policy reloaded"
        Upload("print", CMYK).expect_published()
        assert Upload("dune", DUNE).finish() == ONLY_CMYK


def go_back_to_defaults():
    with serving({"min_side": 5_000}) as server:
        assert Upload("dune", DUNE).finish() == TOO_SMALL
        server.reload(max_file_bytes=144_067_821)
        assert Upload("dune", DUNE).line.startswith("REJECTED too-large ")
        server.reload(max_file_bytes=144_067_822)
        Upload("dune", DUNE).expect_published()


def write_zeros(path, size):
    with path.open("wb") as file:
        file.truncate(size)


def outlast_bad_files():
    texts = ['{"min_side": ', '{"min_side": 1000, "min_sid": 5}', '{"min_side": 10, "max_side": 5}',
             "", '{"bit_depths":' + "[" * 1_000_000]
    makers = [lambda path, text=text: path.write_text(text) for text in texts] + [
        lambda path: None,
        os.mkfifo,
        lambda path: path.symlink_to("/dev/zero"),
        lambda path: path.symlink_to("."),
        lambda path: path.symlink_to(path),
        lambda path: write_zeros(path, 900 * MIB),
        lambda path: write_zeros(path, 16 << 30),
    ]
    with serving({"min_side": 5_000}) as server:
        for make in makers:
            server.policy_file.unlink(missing_ok=True)
            make(server.policy_file)
            assert server.signal_reload().startswith("policy not reloaded: ")
            assert Upload("dune", DUNE).finish() == TOO_SMALL
        server.reload()
        Upload("dune", DUNE).expect_published()


def take_only_a_list_of_depths():
    with serving({"bit_depths": [8]}) as server:
        for depths in ["8/16", "8bit", "1632", "CBA=", "", "16", 16]:
            server.policy_file.write_text(json.dumps({"bit_depths": depths}))
            line = server.signal_reload()
            assert line.startswith("policy not reloaded: ") and line.endswith("bit_depths must be a list")
            assert Upload("dune", DUNE).finish() == TOO_DEEP
            assert subprocess.run(server.process.args, timeout=60).returncode == 2
        server.reload(bit_depths=[8, 16])
        Upload("dune", DUNE).expect_published()


def keep_connections_open():
    with serving({}) as server:
        upload = Upload("dune", DUNE).pause()
        server.reload(color_spaces=["sRGB", "CMYK"])
        assert upload.expect_published().sent == len(DUNE)


def rule_out_an_upload_under_way():
    with serving({}) as server:
        upload = Upload("dune", DUNE).pause()
        server.reload(color_spaces=["CMYK"])
        assert upload.finish() == ONLY_CMYK
        assert upload.sent < CUT + 16 * MIB and os.listdir("data/published") == []


def limit_what_is_kept():
    with serving({}) as server:
        for name in "abc":
            Upload(name, DUNE, DIGEST).cut()
        server.reload(max_kept_bytes=300_000_000)
        assert len(os.listdir("data/kept")) == 2
        first = Upload("a", DUNE, DIGEST)
        assert first.line == "SEND 0+32"
        first.expect_published()
        Upload("b", DUNE, DIGEST).expect_resumed()
        assert len(os.listdir("data/kept")) == 1
        server.reload(keep_seconds=0)
        assert os.listdir("data/kept") == []


def go_on_without_a_policy():
    with serving() as server:
        for _ in range(3):
            assert server.signal_reload().startswith("policy not reloaded: ")
        assert Upload("print", CMYK).finish().startswith("REJECTED color ")
        Upload("dune", DUNE).expect_published()


run_cases(change_only_at_the_signal, go_back_to_defaults, outlast_bad_files,
          take_only_a_list_of_depths, keep_connections_open, rule_out_an_upload_under_way,
          limit_what_is_kept, go_on_without_a_policy)
