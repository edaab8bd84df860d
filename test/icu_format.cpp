// Formats messages with the real ICU, for reference.py. Every field ends with a NUL.
// A request is a locale, a message, a number of arguments, and a name and a value for each.
// A value begins with n if it's a number, or else with t.
#include <iostream>
#include <memory>
#include <vector>
#include <unicode/msgfmt.h>

static std::string field() {
  std::string text;
  std::getline(std::cin, text, '\0');
  return text;
}

int main() {
  using icu::UnicodeString;
  std::unique_ptr<icu::MessageFormat> format;
  std::string compiled;
  for (std::string locale = field(); std::cin; locale = field()) {
    UErrorCode status = U_ZERO_ERROR;
    std::string message = field();
    if (compiled != locale + " " + message) {
      compiled = locale + " " + message;
      format.reset(new icu::MessageFormat(UnicodeString::fromUTF8(message), locale.c_str(), status));
    }

    std::vector<UnicodeString> names;
    std::vector<icu::Formattable> values;
    for (int left = std::stoi(field()); left > 0; left--) {
      names.push_back(UnicodeString::fromUTF8(field()));
      std::string value = field();
      if (value[0] == 'n') values.emplace_back(std::stod(value.substr(1)));
      else values.emplace_back(UnicodeString::fromUTF8(value.substr(1)));
    }

    UnicodeString shown;
    format->format(names.data(), values.data(), names.size(), shown, status);
    if (U_FAILURE(status)) {
      std::cerr << u_errorName(status) << ": " << compiled << "\n";
      return 1;
    }

    std::string text;
    std::cout << shown.toUTF8String(text) << '\0';
  }
}
