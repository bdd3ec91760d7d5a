#!/usr/bin/env python3
"""The browser's own Print has to give a solid sheet.

It opens the sheet and prints it in the same instant, so anything that fades in is printed faded. A
page test can't see that, so this prints a PDF, and compares it with one where nothing is animated.
"""
import functools, http.server, os, pathlib, re, shutil, subprocess, tempfile, threading


def printed_opacities(extra_style):
    with tempfile.TemporaryDirectory(ignore_cleanup_errors=True) as folder:
        site = shutil.copytree(os.environ["SITE"], pathlib.Path(folder, "site"))
        with open(site / "index.html", "a") as page:
            page.write(f"<style>{extra_style}</style>")

        files = functools.partial(http.server.SimpleHTTPRequestHandler, directory=site)
        server = http.server.ThreadingHTTPServer(("127.0.0.1", 0), files)
        threading.Thread(target=server.serve_forever, daemon=True).start()
        subprocess.run(
            [
                os.environ.get("CHROME_PATH", "chromium"),
                "--headless",
                "--no-sandbox",
                "--virtual-time-budget=5000",
                f"--user-data-dir={folder}/profile",
                f"--print-to-pdf={folder}/sheet.pdf",
                f"http://127.0.0.1:{server.server_port}/",
            ],
            check=True,
            capture_output=True,
            timeout=120,
        )
        server.shutdown()
        sheet = pathlib.Path(folder, "sheet.pdf").read_bytes()

    assert b"/Count 2" in sheet, "the example's two pages weren't printed"
    return sorted({float(opacity) for opacity in re.findall(rb"/ca ([\d.]+)", sheet)})


usual = printed_opacities("")
still = printed_opacities("* { animation: none !important; transition: none !important }")
assert usual == still, f"the sheet has opacities {usual}, and should have {still}"
