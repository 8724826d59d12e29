"""The solids that the scripts give with --plan. Each is a list of layers, with spaces between rows."""

PLANS = {
    "beam": ["#" * 122, "##" + "." * 119 + "#"],
    "block": ["... ... ...", "... .## .##", "... .## .##"],
    "cup": ["#### " * 4] + ["#### #..# #..# ####"] * 3,
    "hollow": ["### ### ###", "### #.# ###", "### ### ###"],
    "hook": ["### ###", "#.. #..", "### ##."],
    "mast": ["# #"] + ["# ."] * 121 + ["# #"],
    "notch": [".### #### ####", "#### #### ####"],
    "pier": ["# " * 122, "# # " + ". " * 119 + "#"],
    "tower": ["## ##"] * 30 + ["## #."],
    "tray": ["####. ##### ##### .####"],
    "tripod": ["# " * 10 + f"#{'.' * 18}# {'#' * 20}"] + [". " * 11 + "#"] * 11,
    "wall": ["#" * 62, "#" * 61],
    "zigzag": ["# " * 24 + "#" * 21] + ["# " + ". " * 24] * 20,
}


def write_all():
    """Saves each plan in the working folder, under its name."""
    for name, layers in PLANS.items():
        with open(name, "w") as plan:
            plan.write("\n\n".join("\n".join(layer.split()) for layer in layers))


def cube_count(name):
    return "".join(PLANS[name]).count("#")
