#, fuzzy
msgid ""
msgstr ""
"Content-Type: text/plain; charset=CHARSET\n"

#. Shown under the list.
#: list.c:12 list.c:40
#, c-format
msgid "%d file"
msgid_plural "%d files"
msgstr[0] ""
msgstr[1] ""

#: greet.c:3
#, c-format
msgid "Hello, %s!"
msgstr ""

#: menu.c:7
msgid "Save"
msgstr ""
