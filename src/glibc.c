// The C side of glibc.stet. It never calls setlocale, so the months have their English names.
#define _GNU_SOURCE
#include <string.h>
#include <time.h>
#include "stet.h"

// strptime leaves alone the fields that its format doesn't name, and never stores these values.
// They're small because it goes on to work out a weekday from them.
enum { NO_YEAR = -9999, NO_MONTH = -1, NO_DAY = 0 };

static bool is_c_string(Text text) { return strlen(text.data) == text.size; }

static FieldsOrNone glibc_strptime(Text text, Text format) {
  const FieldsOrNone no_match = {.is_some = false};
  if (!is_c_string(text) || !is_c_string(format)) return no_match;

  struct tm parts = {.tm_year = NO_YEAR, .tm_mon = NO_MONTH, .tm_mday = NO_DAY};
  const char *rest = strptime(text.data, format.data, &parts);
  if (rest == NULL || *rest != '\0') return no_match;

  Fields fields = {
    .year = {.is_some = parts.tm_year != NO_YEAR, .value = parts.tm_year + 1900},
    .month = {.is_some = parts.tm_mon != NO_MONTH, .value = parts.tm_mon + 1},
    .day = {.is_some = parts.tm_mday != NO_DAY, .value = parts.tm_mday},
  };
  return (FieldsOrNone){.is_some = true, .value = fields};
}

// With a 64-bit time_t, timegm can't fail on 16-bit fields.
_Static_assert(sizeof(time_t) == 8, "dates after 2038 need a 64-bit time_t");

static int64_t glibc_timegm(int16_t year, int16_t month, int16_t day) {
  struct tm parts = {.tm_year = year - 1900, .tm_mon = month - 1, .tm_mday = day};
  return timegm(&parts);
}
